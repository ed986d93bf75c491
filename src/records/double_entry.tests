import ../helpers { read_records, refusal }

test "an employer's promised match can't be entered a second time" {
  giving = [pledge, "A,2026-03-01,payment,ann,1,P,,", "B,2026-04-01,payment,ann,1,P,,"]
  promised_on = each("P", "A")
  kind = each("match", "match_pledge")
  link = each("P", "A", "B")
  employer = each("acme", "fund")
  promise = "MP,2026-05-01,match_pledge,acme,1,{promised_on},,"
  second = "M,2026-06-01,{kind},{employer},1,{link},,"
  pair = if each(true, false) { [promise, second] } else { [second, promise] }
  answer = refusal(() => read_records(giving[..] + pair))

  is_other_money = promised_on == "A" and link == "B"
  if employer == "fund" or is_other_money {
    expect answer == "accepted"
  } else {
    expect answer.contains("this employer already promised a match in ")
    expect answer.ends_with(if kind == "match" { "link this match to MP" } else { "merge the two" })
  }
}

test "the advice to move a match doesn't expose the anonymous payment that it matched" {
  expect refusal(() => read_records([
    pledge,
    "A,2026-03-01,payment,ann,1,P,,yes",
    "MP,2026-03-01,match_pledge,acme,1,P,,",
    "M,2026-04-01,match,acme,1,A,,",
  ])).ends_with("link this match to MP, and mark it anonymous")
}

test "the advice to merge two promised matches doesn't expose an anonymous payment" {
  giving = [pledge, "A,2026-03-01,payment,ann,1,P,,yes"]
  named = "MP,2026-03-01,match_pledge,acme,1,P,,"
  hidden = "MA,2026-04-01,match_pledge,acme,1,A,,"
  pair = if each(true, false) { [named, hidden] } else { [hidden, named] }
  expect refusal(() => read_records(giving[..] + pair))
    .ends_with("merge the two, and mark the result anonymous")
}

test "an agent's refund isn't a second match of its gift" {
  expect refusal(() => read_records([
    "G,2026-02-01,gift,acme,100,,,",
    "MP,2026-03-01,match_pledge,acme,100,G,,",
    "R,2026-04-01,refund,acme,10,G,,",
  ])) == "accepted"
}
