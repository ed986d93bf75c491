// How far the appeal has come toward its goal.
import ./commitments { Amount, Commitment, Source, Totals, cents_committed, cents_paid, totals }
import ./policy { Counting, Positive }

pub data Line { totals: Totals, toward_goal: Amount }
pub data Progress { donors: Line, matches: Line }

pub fn Progress.total(self) -> Line {
  Line {
    totals: Totals {
      received: @donors.totals.received + @matches.totals.received,
      outstanding: @donors.totals.outstanding + @matches.totals.outstanding,
    },
    toward_goal: @donors.toward_goal + @matches.toward_goal,
  }
}

// `commitments` are the ones that belong to the appeal.
pub fn measure(commitments: [Commitment], counting: Counting) -> Progress {
  // No money is counted twice or lost, and the goal gets just what the policy counts.
  claim result.total().totals.received.units == commitments.sum(each => cents_paid(each))
  claim result.total().totals.committed().units == commitments.sum(each => cents_committed(each))
  claim result.total().toward_goal.units == commitments.sum(each => cents_counted(each, counting))
  claim result.total().toward_goal <= result.total().totals.committed()

  Progress {
    donors: line(commitments, :donor, counting),
    matches: line(commitments, :employer_match, counting),
  }
}

fn line(commitments: [Commitment], source: Source, counting: Counting) -> Line {
  sums = totals(commitments.filter(commitment => commitment.source == source))
  var toward_goal: Amount = 0
  if counting.counts_cash(source) { toward_goal += sums.received }
  if counting.counts_promises(source) { toward_goal += sums.outstanding }
  Line { totals: sums, toward_goal }
}

// This rounds down, so an appeal that's a cent short never shows 100%.
pub fn percent_of_goal(raised: Amount, goal: Positive) -> i128 {
  claim (result >= 100) == (raised >= goal)

  i128(raised.units) * 100 / i128(goal.units)
}

spec fn cents_counted(commitment: Commitment, counting: Counting) -> Int {
  match (commitment.source, counting.pledges, counting.matches) {
    (:donor, :promised, _) | (:employer_match, _, :promised) => cents_committed(commitment)
    (:donor, :received, _) | (:employer_match, _, :received) => cents_paid(commitment)
    (:employer_match, _, :excluded) => 0
  }
}

// The money raised is the same, whoever shares the recognition and whoever is anonymous.
pub proof fn sharing_raises_no_money(a: [Commitment], b: [Commitment], counting: Counting) {
  require a.size == b.size
  require every i in 0..a.size {
    a[i].source == b[i].source
      and a[i].promised == b[i].promised
      and cents_paid(a[i]) == cents_paid(b[i])
  }

  claim measure(a, counting).total() == measure(b, counting).total()
}
