import ./helpers { read_appeal }

// Friends start at 50, and Patrons at 1,000.
fn roll_of(rows: [Str]) -> Text {
  sample = read_appeal(rows)
  roll = honor_roll(sample)
  named = roll.named.map(each => "{sample.directory.parties[each.party].id} {each.tier.name}")
  (named + roll.anonymous.map(tier => "? {tier.name}")).join(", ")
}

test "a household is in the highest tier whose minimum it has reached" {
  expect roll_of(["G,2026-02-01,gift,cy,49.99,,,"]) == ""
  expect roll_of(["G,2026-02-01,gift,cy,50,,,"]) == "cy Friends"
  expect roll_of(["G,2026-02-01,gift,ann,999.99,,bo,"]) == "lee Friends"
  expect roll_of(["G,2026-02-01,gift,ann,500,,,", "H,2026-02-01,gift,bo,500,,,"]) == "lee Patrons"
  expect roll_of(["G,2025-02-01,gift,cy,1000,,,"]) == ""
}

test "an anonymous gift is honored apart from its donor's named ones" {
  anonymous = "H,2026-02-01,gift,bo,900,,,yes"
  expect roll_of([anonymous]) == "? Friends"
  expect roll_of(["G,2026-02-01,gift,ann,100,,,", anonymous]) == "lee Friends, ? Friends"
}

test "whatever pays or matches an anonymous pledge is anonymous too" {
  expect roll_of([
    "P,2026-02-01,pledge,ann,500,,,yes",
    "A,2026-03-01,payment,fund,500,P,,no",
    "MP,2026-03-01,match_pledge,acme,500,A,,no",
    "M,2026-04-01,match,acme,500,MP,,no",
  ]) == "? Patrons, ? Patrons, ? Friends"
}

test "an anonymous payment neither lowers nor raises a named pledge's tier" {
  expect roll_of(["P,2026-02-01,pledge,ann,1000,,,", "A,2026-03-01,payment,cy,400,P,,yes"])
    == "lee Patrons, ? Friends"
  expect roll_of(["P,2026-02-01,pledge,ann,950,,,", "A,2026-03-01,payment,ann,1000,P,,yes"])
    == "lee Friends, ? Friends"
}

test "the match of an anonymous payment is anonymous, though the pledge is named" {
  expect roll_of([
    "P,2026-02-01,pledge,ann,900,,,",
    "A,2026-03-01,payment,ann,900,P,,yes",
    "M,2026-04-01,match,acme,900,A,,",
  ]) == "lee Friends, ? Friends, ? Friends"
}

test "the match of an anonymous gift stays anonymous when the gift bounces" {
  expect roll_of([
    "G,2026-02-01,gift,ann,500,,,yes",
    "M,2026-03-01,match,acme,500,G,,",
    "R,2026-04-01,refund,ann,500,G,,",
  ]) == "? Friends"
}

test "a bounced check's match counts only if it links to the pledge or the replacement" {
  (link, tier) = each(("P", "Patrons"), ("A", "Friends"), ("B", "Patrons"))
  expect roll_of([
    "P,2026-02-01,pledge,ann,500,,,",
    "A,2026-03-01,payment,ann,500,P,,",
    "M,2026-03-05,match,acme,500,{link},,",
    "R,2026-03-09,refund,ann,500,A,,",
    "B,2026-03-20,payment,ann,500,P,,",
  ]) == "lee {tier}, acme Friends"
}

fn stars_of(rows: [Str]) -> List<Text> {
  sample = read_appeal(rows)
  renewed_in_public(sample).map(party => sample.directory.parties[party].id)
}

test "an earlier payment or match earns a star only if nothing makes it anonymous" {
  earlier = each<List<Str>>(
    ["P,2025-02-01,pledge,acme,500,,,", "A,2025-03-01,payment,cy,500,P,,?"],
    ["P,2025-02-01,pledge,acme,500,,,?", "A,2025-03-01,payment,cy,500,P,,"],
    ["P,2026-01-05,pledge,cy,500,,,", "A,2025-12-28,payment,cy,500,P,,?"],
    ["H,2025-02-01,gift,acme,500,,,?", "M,2025-03-01,match,cy,500,H,,"],
    [
      "P,2025-02-01,pledge,cy,500,,,", "A,2025-03-01,payment,cy,200,P,,?",
      "W,2025-04-01,write_off,cy,500,P,,",
    ],
  )

  rows = "G,2026-02-01,gift,cy,100,,,\n{earlier.join("\n")}"
  expect stars_of([rows.replace("?", "no")]) == ["cy"]
  expect stars_of([rows.replace("?", "yes")]).is_empty()
}

test "a write-off leaves a named pledge's anonymous payments anonymous" {
  paid: List<Str> = ["P,2026-02-01,pledge,ann,1000,,,", "A,2026-03-01,payment,ann,400,P,,yes"]
  expect roll_of(paid) == "lee Patrons"
  expect roll_of(paid + ["W,2026-04-01,write_off,ann,1000,P,,"]) == "? Friends"
}
