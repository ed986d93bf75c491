import ./helpers { donor, read_records, sample_directory }
import ./linking
import ./policy { MatchBasis }

const everything = Counting { pledges: :promised, matches: :promised }

// Returns "donor paid owed recognition" for each donor.
fn credit_lines(rows: [Str], counting: Counting = everything) -> List<Text> {
  known = sample_directory()
  donor_credits(linking.gather(read_records(rows)), counting, known).map(line => {
    amounts = [line.paid, line.owed, line.recognition]
    "{known.donors[line.donor].id} {amounts.map(each => each.text().without_trailing_zeros()).join(" ")}"
  })
}

test "everyone who shares a gift is recognized for all of it, and their household once" {
  rows: List<Str> = ["G,2026-02-01,gift,ann,100,,bo;cy;ann;bo,"]
  expect credit_lines(rows) == ["ann 100 0 100", "bo 0 0 100", "cy 0 0 100"]

  known = sample_directory()
  households = by_party(linking.gather(read_records(rows)), everything, known)
  expect households.of(known.donors[donor("ann")].party) == 100
  expect households.of(known.donors[donor("cy")].party) == 100
}

test "whoever pays another's pledge is credited for just that payment" {
  rows: List<Str> = ["P,2026-02-01,pledge,ann,900,,bo,", "F,2026-03-01,payment,fund,600,P,cy,"]
  expect credit_lines(rows) == ["ann 0 300 900", "bo 0 0 900", "cy 0 0 600", "fund 600 0 600"]
  expect credit_lines(rows, Counting { ..everything, pledges: :received })
    == ["ann 0 300 600", "bo 0 0 600", "cy 0 0 600", "fund 600 0 600"]
}

test "the policy says whether a match adds to the employee's recognition" {
  rows: List<Str> = [
    "P,2026-02-01,pledge,ann,100,,,",
    "A,2026-02-02,payment,bo,100,P,,",
    "MP,2026-03-01,match_pledge,acme,50,A,,",
    "M,2026-04-01,match,acme,30,MP,,",
  ]

  matches = each(MatchBasis.all)
  expect credit_lines(rows, Counting { ..everything, matches }) == match matches {
    :promised => ["ann 0 0 150", "bo 100 0 150", "acme 30 20 50"]
    :received => ["ann 0 0 130", "bo 100 0 130", "acme 30 20 30"]
    :excluded => ["ann 0 0 100", "bo 100 0 100", "acme 30 20 30"]
  }
}

test "the match of a row that's taken back in full is only for those on its own rows" {
  rows: List<Str> = [
    "P,2026-02-01,pledge,ann,100,,,",
    "A,2026-02-02,payment,bo,100,P,,",
    "M,2026-04-01,match,acme,30,A,cy,",
  ]

  expect credit_lines(rows + ["R,2026-05-01,refund,bo,99,A,,"])
    == ["ann 0 99 130", "bo 1 0 31", "cy 0 0 30", "acme 30 0 30"]
  expect credit_lines(rows + ["R,2026-05-01,refund,bo,100,A,,"])
    == ["ann 0 100 100", "cy 0 0 30", "acme 30 0 30"]

  // It's the payment that's matched, and that stands without its pledge.
  expect credit_lines(rows + ["W,2026-05-01,write_off,ann,100,P,,"]) == credit_lines(rows)
}
