import ../helpers { read_records, refusal }

test "each kind links only to what it can pay, match or take back" {
  targets = [
    gift,
    pledge,
    "A,2026-03-01,payment,ann,1,P,,",
    "MP,2026-03-01,match_pledge,fund,1,P,,",
    "MA,2026-03-01,payment,fund,1,MP,,",
    "M,2026-03-01,match,fund,1,G,,",
    "R,2026-03-01,refund,ann,1,G,,",
    "W,2026-03-01,write_off,ann,1,P,,",
  ]

  kind = each(Kind.all)
  link = each("", "G", "P", "A", "MP", "MA", "M", "R", "W", "X")
  is_allowed = match kind {
    :gift | :pledge => link == ""
    :payment => link is "P" | "MP"
    :match_pledge => link is "G" | "P" | "A"
    :match => link is "G" | "P" | "A" | "MP"
    :refund => link is "G" | "A" | "MA" | "M"
    :write_off => link is "P" | "MP"
  }

  its_donor = if link.starts_with("M") { "fund" } else { "ann" }
  donor = if kind is :refund | :write_off { its_donor } else { "acme" }
  answer = refusal(() => read_records(targets + ["X,2026-04-01,{kind.name},{donor},1,{link},,"]))
  expect answer == if is_allowed { "accepted" } else { "gifts.csv, line 10: {kind.link_rule}" }
}

test "links can't run in a circle" {
  circle = ["A,2026-03-01,payment,ann,1,M,,", "M,2026-03-01,match_pledge,acme,1,A,,"]
  expect refusal(() => read_records(circle)) == "gifts.csv, line 3: {Kind.match_pledge.link_rule}"
}
