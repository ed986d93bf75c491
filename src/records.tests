// The tests of `read` as a whole. Those of each step are beside it, in records/.
import ./helpers { read_records, refusal }

const pledge = "P,2026-02-01,pledge,ann,900,,,"
const gift = "G,2026-02-01,gift,ann,100,,,"

test "amounts whose sum doesn't fit are refused" {
  expect refusal(() => read_records(["H,2026-02-01,gift,ann,92233720368547758.07,,,", gift]))
    == "gifts.csv, line 3: the amounts are too large to add up"
}

// In the order that they're looked for. No two use the same id, so any two can be in one file.
table Mistake   | row: Str                                       | complaint: Str {
  bad_cell      | "A,2026-02-30,gift,ann,1,,,"                   | "date: "
  repeated_id   | "G,2026-02-01,gift,ann,1,,,"                   | "the id G is already used"
  unknown_donor | "B,2026-02-01,gift,al,1,,,"                    | "there's no donor al"
  unknown_link  | "C,2026-02-01,payment,ann,1,X,,"               | "there's no record X"
  wrong_link    | "D,2026-02-01,payment,ann,1,G,,"               | "a payment links to"
  large_refund  | "E,2026-02-01,refund,ann,101,G,,"              | "a refund can't be more"
  own_match     | "F,2026-02-01,match,ann,1,G,,"                 | "a person can't match"
  second_match  | "H,2026-02-01,match,acme,1,G,,"                | "this employer already"
  huge_total    | "I,2026-02-01,gift,cy,92233720368547758.07,,," | "the amounts are too large"
  shared_match  | "J,2026-02-01,match,fund,1,G,bo,"              | "bo can't share this match"
}

test "of two kinds of mistake, the one that's looked for first is reported, wherever it is" {
  good = [gift, "MP,2026-02-01,match_pledge,acme,1,G,,"]
  for at, first in Mistake.all {
    expect refusal(() => read_records(good + [first.row]))
      .starts_with("gifts.csv, line 4: {first.complaint}")
    for later in Mistake.all[at + 1..] {
      expect refusal(() => read_records(good + [first.row, later.row]))
        .starts_with("gifts.csv, line 4: {first.complaint}")
      expect refusal(() => read_records(good + [later.row, first.row]))
        .starts_with("gifts.csv, line 5: {first.complaint}")
    }
  }
}
