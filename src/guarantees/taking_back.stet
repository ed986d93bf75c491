// The harm that a refund or a write-off must never do.
import ../appeal { Appeal }
import ../commitments { cents_committed, cents_paid }
import ../directory { Directory, PartyId }
import ../households { standings }
import ../policy { Policy }
import ../progress { measure }
import ../recognition { by_party }
import ../records { Record, Records }
import ../roll { honor_roll }
import ../rows {
  Period, cash_rows, cents_received, cents_recognized, cents_shared, cents_worth, has_member,
  is_adjustment, is_giving, linked, named_on, named_on_matched, openers_in, opens_in,
  pays_a_promise, stands, total_received, total_recognized,
}
import ./honors { recognition_follows_the_rows, the_roll_follows_the_rows }
import ./insertion {
  cash_never_grows, is_added, left_is_kept, links_are_kept, moved, sum_never_grows,
}
import ./money { sum_by_rows, totals_follow_the_rows }
import ./statuses { giving_follows_the_rows }

// One more refund or write-off, anywhere in the file, raises neither the cash received nor the
// committed total.
pub proof fn an_adjustment_raises_no_total(
  before: Appeal,
  after: Appeal,
  was: Records,
  now: Records,
  at: Size,
) {
  require before.is_made_from(was.all), after.is_made_from(now.all)
  require identical(before.policy, after.policy)
  require is_added(was.all, now.all, at), is_adjustment(now.all[at])

  spec policy = before.policy
  spec first = measure(before.commitments, policy.toward_goal).total().totals
  spec second = measure(after.commitments, policy.toward_goal).total().totals
  claim second.received <= first.received
  claim second.committed() <= first.committed()

  totals_follow_the_rows(before, was)
  totals_follow_the_rows(after, now)
  cash_received_never_grows(was, now, at, policy)
  committed_follows_the_rows(before, was)
  committed_follows_the_rows(after, now)
  worth_never_grows(was, now, at, policy)
}

// Nor does it raise the recognition of any household or organization.
pub proof fn an_adjustment_raises_no_recognition(
  before: Appeal,
  after: Appeal,
  was: Records,
  now: Records,
  at: Size,
  party: PartyId,
) {
  require before.is_made_from(was.all), after.is_made_from(now.all)
  require identical(before.policy, after.policy), identical(before.directory, after.directory)
  require is_added(was.all, now.all, at), is_adjustment(now.all[at])

  spec policy = before.policy
  spec known = before.directory
  claim if by_party(before.commitments, policy.recognition, known) returns first
      and by_party(after.commitments, policy.recognition, known) returns second {
    second.of(party) <= first.of(party)
  }

  recognition_follows_the_rows(before, was, party)
  recognition_follows_the_rows(after, now, party)
  prove every i in 0..was.all.size {
    cents_recognized(now.all, moved(i, at), policy, known, party, :staff)
      <= cents_recognized(was.all, i, policy, known, party, :staff)
  } by {
    a_share_never_grows(was, now, at, i, policy, known, party)
  }

  sum_never_grows(
    range_list(0, was.all.size),
    range_list(0, now.all.size),
    at,
    i => cents_recognized(was.all, i, policy, known, party, :staff),
    i => cents_recognized(now.all, i, policy, known, party, :staff),
  )
}

// If all the giving that names a party is now worth nothing, then it's not named on the roll, and
// it's on no list of households, whatever an employer has paid to match that giving.
pub proof fn a_bounced_check_earns_nothing(appeal: Appeal, records: Records, party: PartyId) {
  require appeal.is_made_from(records.all), has_nothing_left(records.all, appeal.directory, party)
  claim if honor_roll(appeal) returns roll { not roll.named.any(listing => listing.party == party) }
  claim if standings(appeal) returns found { not found.any(standing => standing.party == party) }

  spec all = records.all
  spec policy = appeal.policy
  spec known = appeal.directory
  prove every at in 0..all.size {
    if stands(all[at]) { is_a_stranger_to(all, all[at], known, party) }
  }

  prove every at in 0..all.size {
    cents_recognized(all, at, policy, known, party, :public) == 0
  } by {
    a_stranger_has_no_share(records, at, policy, known, party)
  }

  prove total_recognized(all, policy, known, party, :public) == 0
  the_roll_follows_the_rows(appeal, records, party)
  giving_follows_the_rows(appeal, records, party, :during, :staff)
  giving_follows_the_rows(appeal, records, party, :earlier(policy.lapsed_since), :staff)
}

spec fn has_nothing_left(all: [Record], known: Directory, party: PartyId) -> Bool {
  every at in 0..all.size {
    if has_member(named_on(all[at]), known, party) {
      is_adjustment(all[at]) or cents_worth(all, at) == 0
    }
  }
}

// Whether the party is named on neither the row nor any promise that it pays.
spec fn is_a_stranger_to(all: [Record], row: Record, known: Directory, party: PartyId) -> Bool {
  not has_member(named_on(row), known, party)
    and not (pays_a_promise(all, row) and has_member(named_on(linked(all, row)), known, party))
}

proof fn a_stranger_has_no_share(
  records: Records,
  at: Int,
  policy: Policy,
  known: Directory,
  party: PartyId,
) {
  spec all = records.all

  require 0 <= at < all.size
  require every row in all {
    if stands(row) { is_a_stranger_to(all, row, known, party) }
  }

  claim cents_recognized(all, at, policy, known, party, :public) == 0

  if not opens_in(all, at, policy) { return }
  spec is_named = has_member(named_on(all[at]), known, party)
  prove every row in cash_rows(all, at) { cents_shared(row, is_named, known, party, :public) == 0 }
}

proof fn cash_received_never_grows(was: Records, now: Records, at: Int, policy: Policy) {
  require is_added(was.all, now.all, at), is_adjustment(now.all[at])
  claim total_received(now.all, policy) <= total_received(was.all, policy)

  prove every i in 0..was.all.size {
    cents_received(now.all, now.all[moved(i, at)], policy)
      <= cents_received(was.all, was.all[i], policy)
  } by {
    links_are_kept(was, now, at, i)
    left_is_kept(was, now, at, i)
  }

  sum_never_grows(
    was.all,
    now.all,
    at,
    row => cents_received(was.all, row, policy),
    row => cents_received(now.all, row, policy),
  )
}

spec fn cents_committed_by(all: [Record], at: Int, policy: Policy) -> Int {
  if opens_in(all, at, policy) { cents_worth(all, at) } else { 0 }
}

spec fn total_committed(all: [Record], policy: Policy) -> Int {
  range_list(0, all.size).sum(at => cents_committed_by(all, at, policy))
}

proof fn committed_follows_the_rows(appeal: Appeal, records: Records) {
  require appeal.is_made_from(records.all)
  claim appeal.commitments.sum(each => cents_committed(each))
    == total_committed(records.all, appeal.policy)

  prove every i, at in openers_in(records.all, appeal.policy) {
    cents_paid(appeal.commitments[i]) == cash_rows(records.all, at).sum(row => row.left.units)
  }

  sum_by_rows(
    appeal,
    records.all,
    each => cents_committed(each),
    at => cents_committed_by(records.all, at, appeal.policy),
  )
}

proof fn worth_never_grows(was: Records, now: Records, at: Int, policy: Policy) {
  require is_added(was.all, now.all, at), is_adjustment(now.all[at])
  claim total_committed(now.all, policy) <= total_committed(was.all, policy)

  prove every i in 0..was.all.size {
    cents_committed_by(now.all, moved(i, at), policy) <= cents_committed_by(was.all, i, policy)
  } by {
    links_are_kept(was, now, at, i)
    cash_never_grows(was, now, at, i, row => row.left.units, row => row.left.units)
  }

  sum_never_grows(
    range_list(0, was.all.size),
    range_list(0, now.all.size),
    at,
    i => cents_committed_by(was.all, i, policy),
    i => cents_committed_by(now.all, i, policy),
  )
}

proof fn nothing_has_more_left(was: Records, now: Records, at: Int) {
  require is_added(was.all, now.all, at)
  claim every i in 0..was.all.size { now.all[moved(i, at)].left <= was.all[i].left } by {
    left_is_kept(was, now, at, i)
  }
}

proof fn a_share_never_grows(
  was: Records,
  now: Records,
  at: Int,
  place: Int,
  policy: Policy,
  known: Directory,
  party: PartyId,
) {
  require is_added(was.all, now.all, at), is_adjustment(now.all[at]), 0 <= place < was.all.size
  claim cents_recognized(now.all, moved(place, at), policy, known, party, :staff)
    <= cents_recognized(was.all, place, policy, known, party, :staff)

  links_are_kept(was, now, at, place)
  nothing_has_more_left(was, now, at)

  // The party may share all of the commitment before and after, only before, or never.
  cash_never_grows(
    was,
    now,
    at,
    place,
    row => cents_shared(row, true, known, party, :staff),
    row => cents_shared(row, true, known, party, :staff),
  )
  cash_never_grows(
    was,
    now,
    at,
    place,
    row => cents_shared(row, true, known, party, :staff),
    row => cents_shared(row, false, known, party, :staff),
  )
  cash_never_grows(
    was,
    now,
    at,
    place,
    row => cents_shared(row, false, known, party, :staff),
    row => cents_shared(row, false, known, party, :staff),
  )
}
