import ./helpers { columns, read_records, refusal }

const pledge = "P,2026-02-01,pledge,ann,900,,,"
const gift = "G,2026-02-01,gift,ann,100,,,"

test "a record is read, and may link to a later row" {
  payment = read_records(["A,2026-03-01,payment,fund,300.5,P,bo; cy;,Yes", pledge]).all[0]
  expect payment.amount == 300.50 and payment.is_anonymous
  expect payment.link is some(link) and Int(link) == 1
  expect Int(payment.donor) == 4 and payment.shared_with.map(donor => Int(donor)) == [1, 2]
}

test "an id that's unknown or used twice is refused" {
  expect refusal(() => read_records([gift, gift]))
    == "gifts.csv, line 3: the id G is already used on line 2"
  expect refusal(() => read_records(["G,2026-02-01,gift,al,1,,,"]))
    == "gifts.csv, line 2: there's no donor al in donors.csv"
  expect refusal(() => read_records(["G,2026-02-01,gift,ann,1,,bo;al,"]))
    == "gifts.csv, line 2: there's no donor al in donors.csv"
  expect refusal(() => read_records(["A,2026-02-01,payment,ann,1,P,,"]))
    == "gifts.csv, line 2: there's no record P to link to"
}

test "an amount is more than 0, in whole cents" {
  amount = each("0", "-5", "1.005", "", "$5", `"1,000"`, "99999999999999999999")
  expect refusal(() => read_records(["G,2026-02-01,gift,ann,{amount},,,"]))
    .starts_with("gifts.csv, line 2: amount: ")
}

test "an amount is read to the cent, unless it has three digits after the point" (
  whole: u16,
  cents: u8,
) {
  hundredths = Int(cents) % 100
  units = Int(whole) + 1
  for places in 0..=6 {
    digits = "{hundredths.zero_pad(2)}0000".first_bytes(places)
    meant = units * 100 + [0, hundredths / 10 * 10, hundredths][min(places, 2)]
    amount = if places == 0 { "{units}" } else { "{units}.{digits}" }
    for written in [amount, " {amount}\t", "+{amount}", "\"{amount} \""] {
      rows = [pledge, "G,2026-02-01,gift,ann,{written},,,"]
      if places == 3 {
        expect refusal(() => read_records(rows))
          .starts_with("gifts.csv, line 3: amount: can't have three digits after the point, so ")
      } else {
        expect read_records(rows).all[1].amount.units == meant
      }
    }
  }
}

test "points between the thousands never make an amount smaller" (thousands: u16, rest: u16) {
  amount = Int(thousands) * 1000 + Int(rest) % 100 * 10
  rows = ["G,2026-02-01,gift,ann,{amount.with_commas().replace(",", ".")},,,"]
  expect refusal(() => read_records(rows)).starts_with("gifts.csv, line 2: amount: ")
    or read_records(rows).all[0].amount.units == amount * 100
}

test "amounts whose sum doesn't fit are refused" {
  expect refusal(() => read_records(["H,2026-02-01,gift,ann,92233720368547758.07,,,", gift]))
    == "gifts.csv, line 3: the amounts are too large to add up"
}

test "a doubt about anonymity is refused, and never read as a no" {
  expect refusal(() => read_records(["G,2026-02-01,gift,ann,1,,,x"]))
    == "gifts.csv, line 2: anonymous: must be yes, no or blank"
  misspelled = columns.replace("anonymous", "annonymous")
  expect read(misspelled, helpers.sample_directory()) fails Problem {
    message: "there's no column named anonymous",
    ..,
  }
}

test "a second anonymous column is refused, and never ignored" {
  twice = "{columns},Anonymous"
  expect read(twice, helpers.sample_directory()) fails Problem {
    message: "two columns have the same name: anonymous",
    ..,
  }
}

test "each kind links only to what it can pay, match or take back" {
  targets = [
    gift,
    pledge,
    "A,2026-03-01,payment,ann,1,P,,",
    "MP,2026-03-01,match_pledge,fund,1,P,,",
    "MA,2026-03-01,payment,fund,1,MP,,",
    "M,2026-03-01,match,fund,1,G,,",
    "R,2026-03-01,refund,ann,1,G,,",
    "W,2026-03-01,write_off,ann,1,P,,",
  ]

  kind = each(Kind.all)
  link = each("", "G", "P", "A", "MP", "MA", "M", "R", "W", "X")
  is_allowed = match kind {
    :gift | :pledge => link == ""
    :payment => link is "P" | "MP"
    :match_pledge => link is "G" | "P" | "A"
    :match => link is "G" | "P" | "A" | "MP"
    :refund => link is "G" | "A" | "MA" | "M"
    :write_off => link is "P" | "MP"
  }

  its_donor = if link.starts_with("M") { "fund" } else { "ann" }
  donor = if kind is :refund | :write_off { its_donor } else { "acme" }
  answer = refusal(() => read_records(targets + ["X,2026-04-01,{kind.name},{donor},1,{link},,"]))
  expect answer == if is_allowed { "accepted" } else { "gifts.csv, line 10: {kind.link_rule}" }
}

test "links can't run in a circle" {
  circle = ["A,2026-03-01,payment,ann,1,M,,", "M,2026-03-01,match_pledge,acme,1,A,,"]
  expect refusal(() => read_records(circle)) == "gifts.csv, line 3: {Kind.match_pledge.link_rule}"
}

test "an employer's promised match can't be entered a second time" {
  giving = [pledge, "A,2026-03-01,payment,ann,1,P,,", "B,2026-04-01,payment,ann,1,P,,"]
  promised_on = each("P", "A")
  kind = each("match", "match_pledge")
  link = each("P", "A", "B")
  employer = each("acme", "fund")
  promise = "MP,2026-05-01,match_pledge,acme,1,{promised_on},,"
  second = "M,2026-06-01,{kind},{employer},1,{link},,"
  pair = if each(true, false) { [promise, second] } else { [second, promise] }
  answer = refusal(() => read_records(giving[..] + pair))

  is_other_money = promised_on == "A" and link == "B"
  if employer == "fund" or is_other_money {
    expect answer == "accepted"
  } else {
    expect answer.contains("this employer already promised a match in ")
    expect answer.ends_with(if kind == "match" { "link this match to MP" } else { "merge the two" })
  }
}

test "the advice to move a match doesn't expose the anonymous payment that it matched" {
  expect refusal(() => read_records([
    pledge,
    "A,2026-03-01,payment,ann,1,P,,yes",
    "MP,2026-03-01,match_pledge,acme,1,P,,",
    "M,2026-04-01,match,acme,1,A,,",
  ])).ends_with("link this match to MP, and mark it anonymous")
}

test "the advice to merge two promised matches doesn't expose an anonymous payment" {
  giving = [pledge, "A,2026-03-01,payment,ann,1,P,,yes"]
  named = "MP,2026-03-01,match_pledge,acme,1,P,,"
  hidden = "MA,2026-04-01,match_pledge,acme,1,A,,"
  pair = if each(true, false) { [named, hidden] } else { [hidden, named] }
  expect refusal(() => read_records(giving[..] + pair))
    .ends_with("merge the two, and mark the result anonymous")
}

test "a row can be taken back in parts, up to its amount, counting in file order" {
  parts = ["R,2026-04-01,refund,ann,60,G,,", gift]
  expect read_records(parts).all[1].left == 40
  expect read_records(parts + ["S,2026-03-01,refund,ann,40,G,,"]).all[1].left == 0
  expect refusal(() => read_records(parts + ["S,2026-03-01,refund,ann,40.01,G,,"]))
    == "gifts.csv, line 4: a refund can't be more than the 40.00 that's left of G"
  expect refusal(() => read_records([pledge, "W,2026-03-01,write_off,ann,900.01,P,,"]))
    == "gifts.csv, line 3: a write_off can't be more than the 900.00 that's left of P"
}

test "the largest amount can be refunded, but only once" {
  most = "92233720368547758.07"
  rows: List<Str> = ["G,2026-02-01,gift,ann,{most},,,", "R,2026-03-01,refund,ann,{most},G,,"]
  expect refusal(() => read_records(rows)) == "accepted"
  expect refusal(() => read_records(rows + ["S,2026-03-01,refund,ann,{most},G,,"]))
    == "gifts.csv, line 4: a refund can't be more than the 0.00 that's left of G"
}

test "a mistaken match is refused even if it's taken back in full" {
  expect refusal(() => read_records([
    gift,
    "M,2026-03-01,match,ann,1,G,,",
    "R,2026-04-01,refund,ann,1,M,,",
  ])).starts_with("gifts.csv, line 3: a person can't match their own giving")
  expect refusal(() => read_records([
    gift,
    "MP,2026-03-01,match_pledge,acme,1,G,,",
    "W,2026-04-01,write_off,acme,1,MP,,",
    "M,2026-05-01,match,acme,1,G,,",
  ])).starts_with("gifts.csv, line 5: this employer already promised a match in MP")
}

test "an agent's refund isn't a second match of its gift" {
  expect refusal(() => read_records([
    "G,2026-02-01,gift,acme,100,,,",
    "MP,2026-03-01,match_pledge,acme,100,G,,",
    "R,2026-04-01,refund,acme,10,G,,",
  ])) == "accepted"
}

test "a refund or a write-off has its row's donor, isn't earlier, and names and hides nobody" {
  (kind, link) = each(("refund", "G"), ("write_off", "P"))
  (date, donor, marks, complaint) = each(
    ("2026-02-01", "bo", ",", "has to have the same donor as"),
    ("2026-01-31", "ann", ",", "can't be dated before"),
    ("2026-02-01", "ann", "bo,", "can't name sharers, since it takes those of"),
    ("2026-02-01", "ann", ",yes", "can't be marked anonymous, since it takes that from"),
  )

  // Repeating the row's own sharers or anonymity is refused too.
  giving = ["G,2026-02-01,gift,ann,100,,bo,yes", "P,2026-02-01,pledge,ann,900,,bo,yes"]
  expect refusal(() => read_records(giving + ["X,2026-02-01,{kind},ann,1,{link},,no"]))
    == "accepted"
  expect refusal(() => read_records(giving + ["X,{date},{kind},{donor},1,{link},{marks}"]))
    == "gifts.csv, line 4: a {kind} {complaint} {link}"
}

// In the order that they're looked for. No two use the same id, so any two can be in one file.
table Mistake   | row: Str                                       | complaint: Str {
  bad_cell      | "A,2026-02-30,gift,ann,1,,,"                   | "date: "
  repeated_id   | "G,2026-02-01,gift,ann,1,,,"                   | "the id G is already used"
  unknown_donor | "B,2026-02-01,gift,al,1,,,"                    | "there's no donor al"
  unknown_link  | "C,2026-02-01,payment,ann,1,X,,"               | "there's no record X"
  wrong_link    | "D,2026-02-01,payment,ann,1,G,,"               | "a payment links to"
  large_refund  | "E,2026-02-01,refund,ann,101,G,,"              | "a refund can't be more"
  own_match     | "F,2026-02-01,match,ann,1,G,,"                 | "a person can't match"
  second_match  | "H,2026-02-01,match,acme,1,G,,"                | "this employer already"
  huge_total    | "I,2026-02-01,gift,cy,92233720368547758.07,,," | "the amounts are too large"
  shared_match  | "J,2026-02-01,match,fund,1,G,bo,"              | "bo can't share this match"
}

test "of two kinds of mistake, the one that's looked for first is reported, wherever it is" {
  good = [gift, "MP,2026-02-01,match_pledge,acme,1,G,,"]
  for at, first in Mistake.all {
    expect refusal(() => read_records(good + [first.row]))
      .starts_with("gifts.csv, line 4: {first.complaint}")
    for later in Mistake.all[at + 1..] {
      expect refusal(() => read_records(good + [first.row, later.row]))
        .starts_with("gifts.csv, line 4: {first.complaint}")
      expect refusal(() => read_records(good + [later.row, first.row]))
        .starts_with("gifts.csv, line 5: {first.complaint}")
    }
  }
}

test "three digits after the point are reported before the row's other cells, and later rows" {
  three_digits = ",2026-02-30,gift,ann,1.500,,,"
  expect refusal(() => read_records([three_digits, Mistake.bad_cell.row]))
    .starts_with("gifts.csv, line 2: amount: can't have three")
  expect refusal(() => read_records([Mistake.bad_cell.row, three_digits]))
    .starts_with("gifts.csv, line 2: date: ")
}
