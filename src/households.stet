// Sorts households into new, renewed and lapsed. This goes by whether they gave, and not by how
// much the policy recognizes, so a household whose pledge is still unpaid has given.
import time
import ./appeal { Appeal }
import ./commitments { Amount, Commitment, named_part }
import ./directory { DonorId, PartyId }
import ./recognition
import ./rows { Audience, Period, has_member, is_household, is_in_period }

pub table Status | heading: Str {
  new            | "New"
  renewed        | "Renewed"
  lapsed         | "Lapsed"
}

// `last_gave_before` is the latest giving before this appeal.
pub data Standing {
  party: PartyId,
  status: Status,
  recognition: Amount,
  last_gave_before: time.Date?,
}

// Leaves out the households that have no status.
pub fn standings(appeal: Appeal) -> List<Standing> {
  // Each household that has a status is listed once, with that status, and nobody else is.
  claim every standing in result { status_due(appeal, standing.party) == standing.status }
  claim every party: PartyId {
    if status_due(appeal, party) is not none { result.any(standing => standing.party == party) }
  }

  claim every i in 1..result.size { result[i - 1].party < result[i].party }

  history = History.of(appeal.commitments, appeal.other_commitments, appeal)
  recognized = recognition.by_party(appeal.commitments, appeal.policy.recognition, appeal.directory)
  var found = List<Standing>()
  for party: PartyId, details in appeal.directory.parties {
    invariant every other: PartyId {
      if Int(other) < Int(party) and status_due(appeal, other) is not none {
        found.any(standing => standing.party == other)
      }
    }

    if not details.is_household { continue }
    status = history.listed_status(party, appeal.policy.lapsed_since) else continue
    found.push(Standing {
      party,
      status,
      recognition: recognized.of(party),
      last_gave_before: history.last_gave_before.get(party),
    })
  }

  found
}

// The households that `standings` would list as renewed, if these were the only commitments of this
// appeal and of the others.
pub fn renewed(ours: [Commitment], others: [Commitment], appeal: Appeal) -> Set<PartyId> {
  claim every party: PartyId {
    result.has(party)
      == (is_household(appeal.directory, party)
        and either_gave(ours, others, appeal, party, :during)
        and either_gave(ours, others, appeal, party, :earlier(none)))
  }

  history = History.of(ours, others, appeal)
  var found = copy history.gave_now
  found.retain(party => {
    appeal.directory.parties[party].is_household and history.status(party) == :renewed
  })

  found
}

pub spec fn status_due(appeal: Appeal, party: PartyId) -> Status? {
  parties = appeal.directory.parties
  if Int(party) >= parties.size or not parties[Int(party)].is_household { return none }

  if has_given(appeal, party, :during, :staff) {
    if has_given(appeal, party, :earlier(none), :staff) { :renewed } else { :new }
  } else {
    if has_given(appeal, party, :earlier(appeal.policy.lapsed_since), :staff) {
      :lapsed
    } else {
      none
    }
  }
}

// Only the dates matter, and not which appeal the giving belongs to.
pub spec fn has_given(appeal: Appeal, party: PartyId, period: Period, audience: Audience) -> Bool {
  appeal.commitments.any(each => gave_as_seen(each, appeal, party, period, audience))
    or appeal.other_commitments.any(each => gave_as_seen(each, appeal, party, period, audience))
}

pub spec fn gave_as_seen(
  commitment: Commitment,
  appeal: Appeal,
  party: PartyId,
  period: Period,
  audience: Audience,
) -> Bool {
  match audience {
    :staff => gave(commitment, appeal, party, period)
    :public => not commitment.is_anonymous and gave(named_part(commitment), appeal, party, period)
  }
}

pub spec fn either_gave(
  ours: [Commitment],
  others: [Commitment],
  appeal: Appeal,
  party: PartyId,
  period: Period,
) -> Bool {
  any_gave(ours, appeal, party, period) or any_gave(others, appeal, party, period)
}

pub spec fn any_gave(
  commitments: [Commitment],
  appeal: Appeal,
  party: PartyId,
  period: Period,
) -> Bool {
  commitments.any(commitment => gave(commitment, appeal, party, period))
}

pub spec fn gave(commitment: Commitment, appeal: Appeal, party: PartyId, period: Period) -> Bool {
  is_theirs = has_member(commitment.credited, appeal.directory, party)
  began_then = is_in_period(commitment.act_date, period, appeal.policy)
  (is_theirs and began_then and commitment.promised > 0) or commitment.payments.any(payment => {
    payment.amount > 0
      and (is_theirs or has_member(payment.credited, appeal.directory, party))
      and (began_then or is_in_period(payment.date, period, appeal.policy))
  })
}

data History { gave_now: Set<PartyId>, last_gave_before: Map<PartyId, time.Date> }

fn History.of(ours: [Commitment], others: [Commitment], appeal: Appeal) -> History {
  claim every party: PartyId {
    result.gave_now.has(party) == either_gave(ours, others, appeal, party, :during)
  }

  claim every party: PartyId {
    every since: time.Date? {
      result.gave_since(party, since) == either_gave(ours, others, appeal, party, :earlier(since))
    }
  }

  var history = History { gave_now: Set(), last_gave_before: Map() }
  history.add_all(ours, appeal)
  history.add_all(others, appeal)
  history
}

fn History.status(self, party: PartyId) -> Status? {
  status_of(@gave_now.has(party), @last_gave_before.get(party))
}

// `lapsed_since` only shortens the list of the lapsed. It doesn't stop a household from renewing.
fn History.listed_status(self, party: PartyId, lapsed_since: time.Date?) -> Status? {
  status = @status(party)
  if status != :lapsed { return status }
  last = @last_gave_before.get(party) else panic("a lapsed household gave before")
  if lapsed_since is some(since) and last < since { none } else { status }
}

fn History.add_all(edit self, commitments: [Commitment], appeal: Appeal) {
  claim every party: PartyId {
    @gave_now.has(party)
      == ((old @gave_now).has(party) or any_gave(commitments, appeal, party, :during))
  }

  claim every party: PartyId {
    every since: time.Date? {
      @gave_since(party, since)
        == ((old self).gave_since(party, since)
          or any_gave(commitments, appeal, party, :earlier(since)))
    }
  }

  for commitment in commitments { @add(commitment, appeal) }
}

fn History.add(edit self, commitment: Commitment, appeal: Appeal) {
  claim every party: PartyId {
    @gave_now.has(party) == ((old @gave_now).has(party) or gave(commitment, appeal, party, :during))
  }

  claim every party: PartyId {
    every since: time.Date? {
      @gave_since(party, since)
        == ((old self).gave_since(party, since) or gave(commitment, appeal, party, :earlier(since)))
    }
  }

  all = givings(commitment, appeal)
  for at, giving in all {
    invariant every party: PartyId {
      @gave_now.has(party)
        == ((old @gave_now).has(party) or has_giving(all[..at], appeal, party, :during))
    }

    invariant every party: PartyId {
      every since: time.Date? {
        @gave_since(party, since)
          == ((old self).gave_since(party, since)
            or has_giving(all[..at], appeal, party, :earlier(since)))
      }
    }

    if appeal.policy.covers(giving.date) {
      @gave_now.add(giving.party)
    } else if giving.date < appeal.policy.starts {
      edit latest = @last_gave_before.get_or_insert(giving.party, giving.date)
      if giving.date > latest { latest = giving.date }
    }
  }
}

spec fn History.gave_since(self, party: PartyId, since: time.Date?) -> Bool {
  @last_gave_before.get(party) is some(last) and not (since is some(first) and last < first)
}

spec fn has_giving(givings: [Giving], appeal: Appeal, party: PartyId, period: Period) -> Bool {
  givings.any(giving => giving.party == party and is_in_period(giving.date, period, appeal.policy))
}

data Giving { party: PartyId, date: time.Date }

// All giving counts on the date of the gift or pledge that began it, and cash on its own date too.
// An employer's match isn't a new act of the employee's, so this leaves out `commitment.matched`.
// A promise or a payment with nothing left is nobody's giving.
fn givings(commitment: Commitment, appeal: Appeal) -> List<Giving> {
  claim every party: PartyId {
    every period: Period {
      has_giving(result, appeal, party, period) == gave(commitment, appeal, party, period)
    }
  }

  var found = List<Giving>()
  if commitment.promised > 0 {
    add_givings(edit found, commitment.credited, commitment.act_date, appeal)
  }

  for at, payment in commitment.payments {
    invariant every party: PartyId {
      every period: Period {
        has_giving(found, appeal, party, period) == gave(
          Commitment { ..commitment, payments: commitment.payments[..at] },
          appeal,
          party,
          period,
        )
      }
    }

    if payment.amount == 0 { continue }
    add_givings(edit found, payment.credited, commitment.act_date, appeal)
    add_givings(edit found, payment.credited, payment.date, appeal)
    add_givings(edit found, commitment.credited, commitment.act_date, appeal)
    add_givings(edit found, commitment.credited, payment.date, appeal)
  }

  found
}

fn add_givings(edit found: List<Giving>, donors: [DonorId], date: time.Date, appeal: Appeal) {
  claim every party: PartyId {
    every period: Period {
      has_giving(found, appeal, party, period)
        == (has_giving(old found, appeal, party, period)
          or (has_member(donors, appeal.directory, party)
            and is_in_period(date, period, appeal.policy)))
    }
  }

  for donor in donors {
    found.push(Giving { party: appeal.directory.donors[donor].party, date })
  }
}

fn status_of(gave_now: Bool, last_gave_before: time.Date?) -> Status? {
  // Someone who gave is always listed and never as lapsed, and a past donor is never called new.
  claim gave_now == (result == :new or result == :renewed)
  claim if last_gave_before is none {
    result != :renewed and result != :lapsed
  } else {
    result != :new
  }

  if last_gave_before is none {
    return if gave_now { :new } else { none }
  }

  if gave_now { :renewed } else { :lapsed }
}
