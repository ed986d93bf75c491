// How far the appeal has come toward its goal.
import ./commitments { Amount, Commitment, Source, Totals, totals }
import ./policy { Counting, Positive }

pub data Line { totals: Totals, toward_goal: Amount }
pub data Progress { donors: Line, matches: Line }

pub fn Progress.total(self) -> Line {
  Line {
    totals: Totals {
      received: @donors.totals.received + @matches.totals.received,
      outstanding: @donors.totals.outstanding + @matches.totals.outstanding,
    },
    toward_goal: @donors.toward_goal + @matches.toward_goal,
  }
}

// `commitments` are the ones that belong to the appeal.
pub fn measure(commitments: [Commitment], counting: Counting) -> Progress {
  Progress {
    donors: line(commitments, :donor, counting),
    matches: line(commitments, :employer_match, counting),
  }
}

fn line(commitments: [Commitment], source: Source, counting: Counting) -> Line {
  sums = totals(commitments.filter(commitment => commitment.source == source))
  var toward_goal: Amount = 0
  if counting.counts_cash(source) { toward_goal += sums.received }
  if counting.counts_promises(source) { toward_goal += sums.outstanding }
  Line { totals: sums, toward_goal }
}

// This rounds down, so an appeal that's a cent short never shows 100%.
pub fn percent_of_goal(raised: Amount, goal: Positive) -> i128 {
  claim (result >= 100) == (raised >= goal)

  i128(raised.units) * 100 / i128(goal.units)
}
