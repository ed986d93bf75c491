// Sorts households into new, renewed and lapsed. This goes by whether they gave, and not by how
// much the policy recognizes, so a household whose pledge is still unpaid has given.
import time
import ./appeal { Appeal }
import ./commitments { Amount, Commitment }
import ./directory { Directory, PartyId }
import ./recognition

pub table Status | heading: Str {
  new            | "New"
  renewed        | "Renewed"
  lapsed         | "Lapsed"
}

// `last_gave_before` is the latest giving before this appeal.
pub data Standing {
  party: PartyId,
  status: Status,
  recognition: Amount,
  last_gave_before: time.Date?,
}

// Leaves out the households that have no status.
pub fn standings(appeal: Appeal) -> List<Standing> {
  var gave_now = Set<PartyId>(), last_gave_before = Map<PartyId, time.Date>()
  for commitment in appeal.commitments {
    for giving in givings(commitment, appeal.directory) { gave_now.add(giving.party) }
  }

  for commitment in appeal.other_commitments {
    for giving in givings(commitment, appeal.directory) {
      if appeal.policy.covers(giving.date) {
        gave_now.add(giving.party)  // They're still paying another appeal's pledge.
      } else if giving.date < appeal.policy.starts {
        edit latest = last_gave_before.get_or_insert(giving.party, giving.date)
        if giving.date > latest { latest = giving.date }
      }
    }
  }

  recognized = recognition.by_party(appeal.commitments, appeal.policy.recognition, appeal.directory)
  var found = List<Standing>()
  for party: PartyId, details in appeal.directory.parties {
    if not details.is_household { continue }
    before = last_gave_before.get(party)
    status = status_of(gave_now.has(party), before, appeal.policy.lapsed_since) else continue
    found.push(Standing {
      party,
      status,
      recognition: recognized.of(party),
      last_gave_before: before,
    })
  }

  found
}

data Giving { party: PartyId, date: time.Date }

// An employer's match isn't a new act of the employee's, so this leaves out `commitment.matched`.
fn givings(commitment: Commitment, directory: Directory) -> List<Giving> {
  var found = commitment.credited.map(donor => {
    Giving { party: directory.donors[donor].party, date: commitment.act_date }
  })

  for payment in commitment.payments {
    for donor in payment.credited + copy commitment.credited {
      found.push(Giving { party: directory.donors[donor].party, date: payment.date })
    }
  }

  found
}

fn status_of(gave_now: Bool, last_gave_before: time.Date?, lapsed_since: time.Date?) -> Status? {
  // Someone who gave is always listed and never as lapsed, and a past donor is never called new.
  claim gave_now == (result == :new or result == :renewed)
  claim if last_gave_before is none {
    result != :renewed and result != :lapsed
  } else {
    result != :new
  }

  last = last_gave_before else return if gave_now { :new } else { none }
  if gave_now { return :renewed }
  if lapsed_since is some(since) and last < since { none } else { :lapsed }
}
