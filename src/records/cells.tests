import ../helpers { columns, read_records, refusal }

test "a record is read, and may link to a later row" {
  payment = read_records(["A,2026-03-01,payment,fund,300.5,P,bo; cy;,Yes", pledge]).all[0]
  expect payment.amount == 300.50 and payment.is_anonymous
  expect payment.link is some(link) and Int(link) == 1
  expect Int(payment.donor) == 4 and payment.shared_with.map(donor => Int(donor)) == [1, 2]
}

test "an id that's unknown or used twice is refused" {
  expect refusal(() => read_records([gift, gift]))
    == "gifts.csv, line 3: the id G is already used on line 2"
  expect refusal(() => read_records(["G,2026-02-01,gift,al,1,,,"]))
    == "gifts.csv, line 2: there's no donor al in donors.csv"
  expect refusal(() => read_records(["G,2026-02-01,gift,ann,1,,bo;al,"]))
    == "gifts.csv, line 2: there's no donor al in donors.csv"
  expect refusal(() => read_records(["A,2026-02-01,payment,ann,1,P,,"]))
    == "gifts.csv, line 2: there's no record P to link to"
}

test "an amount is more than 0, in whole cents" {
  amount = each("0", "-5", "1.005", "", "$5", `"1,000"`, "99999999999999999999")
  expect refusal(() => read_records(["G,2026-02-01,gift,ann,{amount},,,"]))
    .starts_with("gifts.csv, line 2: amount: ")
}

test "an amount is read to the cent, unless it has three digits after the point" (
  whole: u16,
  cents: u8,
) {
  hundredths = Int(cents) % 100
  units = Int(whole) + 1
  for places in 0..=6 {
    digits = "{hundredths.zero_pad(2)}0000".first_bytes(places)
    meant = units * 100 + [0, hundredths / 10 * 10, hundredths][min(places, 2)]
    amount = if places == 0 { "{units}" } else { "{units}.{digits}" }
    for written in [amount, " {amount}\t", "+{amount}", "\"{amount} \""] {
      rows = [pledge, "G,2026-02-01,gift,ann,{written},,,"]
      if places == 3 {
        expect refusal(() => read_records(rows))
          .starts_with("gifts.csv, line 3: amount: can't have three digits after the point, so ")
      } else {
        expect read_records(rows).all[1].amount.units == meant
      }
    }
  }
}

test "points between the thousands never make an amount smaller" (thousands: u16, rest: u16) {
  amount = Int(thousands) * 1000 + Int(rest) % 100 * 10
  rows = ["G,2026-02-01,gift,ann,{amount.with_commas().replace(",", ".")},,,"]
  expect refusal(() => read_records(rows)).starts_with("gifts.csv, line 2: amount: ")
    or read_records(rows).all[0].amount.units == amount * 100
}

test "three digits after the point are reported before the row's other cells, and later rows" {
  three_digits = ",2026-02-30,gift,ann,1.500,,,"
  expect refusal(() => read_records([three_digits, Mistake.bad_cell.row]))
    .starts_with("gifts.csv, line 2: amount: can't have three")
  expect refusal(() => read_records([Mistake.bad_cell.row, three_digits]))
    .starts_with("gifts.csv, line 2: date: ")
}

test "a doubt about anonymity is refused, and never read as a no" {
  expect refusal(() => read_records(["G,2026-02-01,gift,ann,1,,,x"]))
    == "gifts.csv, line 2: anonymous: must be yes, no or blank"
  misspelled = columns.replace("anonymous", "annonymous")
  expect read(misspelled, helpers.sample_directory()) fails Problem {
    message: "there's no column named anonymous",
    ..,
  }
}

test "a second anonymous column is refused, and never ignored" {
  twice = "{columns},Anonymous"
  expect read(twice, helpers.sample_directory()) fails Problem {
    message: "two columns have the same name: anonymous",
    ..,
  }
}
