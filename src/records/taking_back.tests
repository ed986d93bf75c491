import ../helpers { read_records, refusal }

test "a refund or a write-off has its row's donor, isn't earlier, and names and hides nobody" {
  (kind, link) = each(("refund", "G"), ("write_off", "P"))
  (date, donor, marks, complaint) = each(
    ("2026-02-01", "bo", ",", "has to have the same donor as"),
    ("2026-01-31", "ann", ",", "can't be dated before"),
    ("2026-02-01", "ann", "bo,", "can't name sharers, since it takes those of"),
    ("2026-02-01", "ann", ",yes", "can't be marked anonymous, since it takes that from"),
  )

  // Repeating the row's own sharers or anonymity is refused too.
  giving = ["G,2026-02-01,gift,ann,100,,bo,yes", "P,2026-02-01,pledge,ann,900,,bo,yes"]
  expect refusal(() => read_records(giving + ["X,2026-02-01,{kind},ann,1,{link},,no"]))
    == "accepted"
  expect refusal(() => read_records(giving + ["X,{date},{kind},{donor},1,{link},{marks}"]))
    == "gifts.csv, line 4: a {kind} {complaint} {link}"
}

test "a row can be taken back in parts, up to its amount, counting in file order" {
  parts = ["R,2026-04-01,refund,ann,60,G,,", gift]
  expect read_records(parts).all[1].left == 40
  expect read_records(parts + ["S,2026-03-01,refund,ann,40,G,,"]).all[1].left == 0
  expect refusal(() => read_records(parts + ["S,2026-03-01,refund,ann,40.01,G,,"]))
    == "gifts.csv, line 4: a refund can't be more than the 40.00 that's left of G"
  expect refusal(() => read_records([pledge, "W,2026-03-01,write_off,ann,900.01,P,,"]))
    == "gifts.csv, line 3: a write_off can't be more than the 900.00 that's left of P"
}

test "the largest amount can be refunded, but only once" {
  most = "92233720368547758.07"
  rows: List<Str> = ["G,2026-02-01,gift,ann,{most},,,", "R,2026-03-01,refund,ann,{most},G,,"]
  expect refusal(() => read_records(rows)) == "accepted"
  expect refusal(() => read_records(rows + ["S,2026-03-01,refund,ann,{most},G,,"]))
    == "gifts.csv, line 4: a refund can't be more than the 0.00 that's left of G"
}

test "a mistaken match is refused even if it's taken back in full" {
  expect refusal(() => read_records([
    gift,
    "M,2026-03-01,match,ann,1,G,,",
    "R,2026-04-01,refund,ann,1,M,,",
  ])).starts_with("gifts.csv, line 3: a person can't match their own giving")
  expect refusal(() => read_records([
    gift,
    "MP,2026-03-01,match_pledge,acme,1,G,,",
    "W,2026-04-01,write_off,acme,1,MP,,",
    "M,2026-05-01,match,acme,1,G,,",
  ])).starts_with("gifts.csv, line 5: this employer already promised a match in MP")
}
