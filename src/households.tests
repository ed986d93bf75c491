import ./helpers { read_appeal }

// The appeal is the year 2026, and the lapsed list goes back to 2024.
fn statuses(rows: [Str]) -> Text {
  sample = read_appeal(rows)
  standings(sample)
    .map(standing => "{sample.directory.parties[standing.party].id} {standing.status.name}")
    .join(", ")
}

fn gift(donor: Str, date: Str) -> Text { "{donor}{date},{date},gift,{donor},10,,," }

test "the dates of a household's gifts decide its status" {
  expect statuses([]) == ""
  expect statuses([gift("cy", "2026-01-01")]) == "cy new"
  expect statuses([gift("cy", "2025-12-31")]) == "cy lapsed"
  expect statuses([gift("cy", "2024-01-01"), gift("cy", "2019-01-01")]) == "cy lapsed"
  expect statuses([gift("cy", "2023-12-31")]) == ""
  expect statuses([gift("cy", "2026-12-31"), gift("cy", "1990-01-01")]) == "cy renewed"
}

test "giving after the appeal makes no difference" {
  expect statuses([gift("cy", "2027-01-01")]) == ""
  expect statuses([gift("cy", "2025-01-01"), gift("cy", "9999-12-31")]) == "cy lapsed"
}

test "any member's giving counts, even if it's shared, anonymous or unpaid" {
  earlier = gift("ann", "2025-06-01")
  expect statuses([earlier, gift("bo", "2026-06-01")]) == "lee renewed"
  expect statuses([earlier, "G,2026-06-01,gift,fund,10,,bo,"]) == "lee renewed"
  expect statuses([earlier, "P,2026-06-01,pledge,ann,10,,,yes"]) == "lee renewed"
}

test "a household that's still paying an earlier pledge hasn't lapsed" {
  expect statuses(["P,2025-06-01,pledge,ann,90,,,", "A,2026-06-01,payment,fund,10,P,,"])
    == "lee renewed"
}

test "a late match of an earlier gift doesn't renew the employee" {
  expect statuses(["G,2025-12-20,gift,ann,10,,,", "M,2026-02-01,match,acme,10,G,,"]) == "lee lapsed"
}

test "paying this appeal's pledge is giving to this appeal, and on the day that it's paid" {
  (date, status) = each(("2025-12-31", "renewed"), ("2027-01-01", "new"))
  expect statuses(["P,2026-06-01,pledge,ann,90,,,", "A,{date},payment,cy,10,P,,"])
    == "lee {status}, cy {status}"
}

test "a household that pays a late match gave on both dates" {
  expect statuses(["G,2025-12-20,gift,ann,10,,,", "M,2026-02-01,match,cy,10,G,,"])
    == "lee lapsed, cy renewed"
}

test "a household that pays or shares the check for a promised match gave on both dates" {
  promised = ["G,2025-12-20,gift,ann,10,,,", "MP,2025-12-22,match_pledge,acme,10,G,,"]
  check = each("M,2026-02-01,match,acme,10,MP,cy,", "M,2026-02-01,payment,cy,10,MP,,")
  expect statuses(promised + [check]) == "lee lapsed, cy renewed"
}

test "a gift is giving until the last cent is refunded, and a refund never is" {
  gifts = [gift("cy", "2025-06-01"), "G,2026-06-01,gift,cy,10,,,"]
  expect statuses(gifts + ["R,2026-07-01,refund,cy,9.99,G,,"]) == "cy renewed"
  expect statuses(gifts + ["R,2026-07-01,refund,cy,10,G,,"]) == "cy lapsed"
  expect statuses(["G,2025-06-01,gift,cy,10,,,", "R,2026-07-01,refund,cy,1,G,,"]) == "cy lapsed"
}

test "a pledge that's written off in full is giving only through its payments, whoever pays" {
  written_off = ["P,2025-06-01,pledge,ann,90,,,", "W,2025-12-01,write_off,ann,90,P,,"]
  paid = written_off[..] + ["A,2026-06-01,payment,cy,10,P,,"]
  expect statuses(written_off) == ""
  expect statuses(paid) == "lee renewed, cy renewed"
  expect statuses(paid + ["R,2026-07-01,refund,cy,10,A,,"]) == ""
}
