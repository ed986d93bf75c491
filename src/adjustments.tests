import ./helpers { read_appeal }

// Returns "match worth giving" for each match to check.
fn to_check(rows: [Str]) -> List<Text> {
  sample = read_appeal(rows)
  matches_to_check(sample)
    .map(line => "{sample.records.all[line.id].id} {line.worth} {line.giving}")
}

test "a refund belongs to the appeal of the pledge, even four links away" {
  (date, expected) = each(("2026-12-31", 1), ("2025-12-31", 0))
  expect of(read_appeal([
    "P,{date},pledge,ann,100,,,",
    "A,2027-01-01,payment,ann,100,P,,",
    "MP,2027-01-02,match_pledge,acme,100,A,,",
    "M,2027-01-03,match,acme,100,MP,,",
    "R,2027-01-04,refund,acme,100,M,,",
  ])).size == expected
}

const matched_pledge: List<Text> = [
  "P,2026-02-01,pledge,ann,900,,,",
  "A,2026-03-01,payment,ann,400,P,,",
  "MP,2026-03-01,match_pledge,acme,900,P,,",
  "M,2026-04-01,match,acme,300,MP,,",
]

test "only the matched row's own adjustment puts a match on the list" {
  expect to_check(matched_pledge + ["R,2026-05-01,refund,ann,400,A,,"]).is_empty()
  expect to_check(matched_pledge + ["W,2026-05-01,write_off,acme,1,MP,,"]).is_empty()
  expect to_check(matched_pledge + ["W,2026-05-01,write_off,ann,1,P,,"]) == ["MP 900.00 899.00"]
}

test "a promise that's written off is worth its cash, until that's refunded" {
  written_off =
    matched_pledge + ["W,2026-05-01,write_off,ann,900,P,,", "V,2026-05-01,write_off,acme,900,MP,,"]
  expect to_check(written_off) == ["MP 300.00 400.00"]
  expect to_check(written_off + ["R,2026-06-01,refund,ann,400,A,,"]) == ["MP 300.00 0.00"]
  expect to_check(written_off + ["R,2026-06-01,refund,acme,300,M,,"]).is_empty()
}
