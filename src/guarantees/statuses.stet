// The rules about new, renewed and lapsed households, from the rows that a user gives.
import ../appeal { Appeal }
import ../commitments { Commitment }
import ../directory { PartyId }
import ../households { Standing, gave_as_seen, has_given, standings }
import ../linking { are_commitments_of, is_commitment_of }
import ../records { Record, Records }
import ../rows {
  Audience, Period, cash_rows, first_act, has_member, has_seen_giving, is_hidden, is_in_appeal,
  is_promise, is_renewed, is_seen_giving, link_place, named_on, openers, openers_in,
  openers_outside, opens, opens_in, pays_a_promise, pays_toward, stands,
}

// The Renewed list has just the households with giving both in this appeal and before it.
pub proof fn renewals_follow_the_rows(appeal: Appeal, records: Records, party: PartyId) {
  require appeal.is_made_from(records.all)
  claim if standings(appeal) returns found {
    found.any(standing => standing.party == party and standing.status is :renewed)
      == is_renewed(records.all, appeal.policy, appeal.directory, party, :staff)
  }

  giving_follows_the_rows(appeal, records, party, :during, :staff)
  giving_follows_the_rows(appeal, records, party, :earlier(none), :staff)
}

// A household that's named on a row of this appeal, or on cash that arrived during it, is listed as
// new or renewed, and never as lapsed, so long as something is left of that row.
pub proof fn a_giver_is_never_lapsed(appeal: Appeal, records: Records, at: Size, party: PartyId) {
  require appeal.is_made_from(records.all), at < records.all.size

  spec row = records.all[at]
  spec policy = appeal.policy
  spec parties = appeal.directory.parties

  require Int(party) < parties.size and parties[Int(party)].is_household
  require stands(row), has_member(named_on(row), appeal.directory, party)
  require is_in_appeal(records.all, row, policy)
    or (not is_promise(row) and policy.starts <= row.date <= policy.ends)

  claim if standings(appeal) returns found {
    found.any(standing => standing.party == party)
      and not found.any(standing => standing.party == party and standing.status is :lapsed)
  }

  giving_follows_the_rows(appeal, records, party, :during, :staff)
}

// A household is never new if it's named on a pledge or cash from before this appeal, or on any row
// whose links lead to a gift or pledge from then, whichever appeal the row belongs to, so long as
// something is left of that row.
pub proof fn a_past_giver_is_never_new(appeal: Appeal, records: Records, at: Size, party: PartyId) {
  require appeal.is_made_from(records.all), at < records.all.size

  spec row = records.all[at]

  require stands(row), has_member(named_on(row), appeal.directory, party)
  require (row.kind is not :match_pledge and row.date < appeal.policy.starts)
    or first_act(records.all, row).date < appeal.policy.starts

  claim if standings(appeal) returns found { not is_listed_as_new(found, party) }

  giving_follows_the_rows(appeal, records, party, :earlier(none), :staff)
}

// On the same records, no household is new in two appeals whose dates don't overlap.
pub proof fn nobody_is_new_twice(first: Appeal, second: Appeal, records: Records, party: PartyId) {
  require first.is_made_from(records.all), second.is_made_from(records.all)
  require identical(first.directory, second.directory), first.policy.ends < second.policy.starts

  claim if standings(first) returns earlier and standings(second) returns later {
    not (is_listed_as_new(earlier, party) and is_listed_as_new(later, party))
  }

  giving_follows_the_rows(first, records, party, :during, :staff)
  giving_follows_the_rows(second, records, party, :earlier(none), :staff)
}

spec fn is_listed_as_new(found: [Standing], party: PartyId) -> Bool {
  found.any(standing => standing.party == party and standing.status is :new)
}

// A status or a star goes by whether a party has given, and that has the answer that the rows give.
pub proof fn giving_follows_the_rows(
  appeal: Appeal,
  records: Records,
  party: PartyId,
  period: Period,
  audience: Audience,
) {
  require appeal.is_made_from(records.all)
  claim has_given(appeal, party, period, audience)
    == has_seen_giving(records.all, appeal.policy, appeal.directory, party, period, audience)
  claim appeal.commitments.any(each => gave_as_seen(each, appeal, party, period, audience))
    == any_row_gave(records.all, appeal, party, period, audience, true)
  claim appeal.other_commitments.any(each => gave_as_seen(each, appeal, party, period, audience))
    == any_row_gave(records.all, appeal, party, period, audience, false)

  spec all = records.all
  filter_is(range_list(0, all.size), at => opens(all, at))
  filter_is(openers(all), at => opens_in(all, at, appeal.policy))
  filter_is(openers(all), at => not opens_in(all, at, appeal.policy))

  one_list_follows_the_rows(
    appeal.commitments,
    openers_in(all, appeal.policy),
    true,
    records,
    appeal,
    party,
    period,
    audience,
  )
  one_list_follows_the_rows(
    appeal.other_commitments,
    openers_outside(all, appeal.policy),
    false,
    records,
    appeal,
    party,
    period,
    audience,
  )
}

// Asks of the rows that belong to this appeal, or else of those that don't.
spec fn any_row_gave(
  all: [Record],
  appeal: Appeal,
  party: PartyId,
  period: Period,
  audience: Audience,
  is_ours: Bool,
) -> Bool {
  all.any(row => {
    is_in_appeal(all, row, appeal.policy) == is_ours
      and is_seen_giving(all, row, appeal.policy, appeal.directory, party, period, audience)
  })
}

proof fn one_list_follows_the_rows(
  commitments: [Commitment],
  places: [Int],
  is_ours: Bool,
  records: Records,
  appeal: Appeal,
  party: PartyId,
  period: Period,
  audience: Audience,
) {
  spec all = records.all

  require are_commitments_of(commitments, all, places)
  require every at in places { opens_in(all, at, appeal.policy) == is_ours }
  require every at in 0..all.size {
    if opens(all, at) and opens_in(all, at, appeal.policy) == is_ours { places.has(at) }
  }

  claim commitments.any(each => gave_as_seen(each, appeal, party, period, audience))
    == any_row_gave(all, appeal, party, period, audience, is_ours)

  prove every i in 0..places.size {
    if gave_as_seen(commitments[i], appeal, party, period, audience) {
      any_row_gave(all, appeal, party, period, audience, is_ours)
    }
  } by {
    some_row_shows_it(commitments[i], places[i], records, appeal, party, period, audience)
  }

  prove every at in 0..all.size {
    if is_in_appeal(all, all[at], appeal.policy) == is_ours
        and is_seen_giving(all, all[at], appeal.policy, appeal.directory, party, period, audience) {
      commitments.any(each => gave_as_seen(each, appeal, party, period, audience))
    }
  } by {
    spec opener = if pays_a_promise(all, all[at]) { link_place(all, at) } else { at }
    if places.find(opener) is some(i) {
      its_commitment_shows_it(commitments[i], opener, at, records, appeal, party, period, audience)
    }
  }
}

proof fn some_row_shows_it(
  commitment: Commitment,
  at: Int,
  records: Records,
  appeal: Appeal,
  party: PartyId,
  period: Period,
  audience: Audience,
) {
  spec all = records.all

  require is_commitment_of(commitment, all, at),
    gave_as_seen(commitment, appeal, party, period, audience)

  claim any_row_gave(all, appeal, party, period, audience, opens_in(all, at, appeal.policy))

  filter_is(all, row => pays_toward(all, row, at))
  filter_is(commitment.payments, payment => not payment.is_anonymous)
  if not is_seen_giving(all, all[at], appeal.policy, appeal.directory, party, period, audience) {
    prove is_promise(all[at])
    prove every row in cash_rows(all, at) {
      all.has(row)
        and is_in_appeal(all, row, appeal.policy) == opens_in(all, at, appeal.policy)
        and (audience is :staff or is_hidden(all, row) == row.is_anonymous)
    }

    prove cash_rows(all, at).any(
      row => is_seen_giving(all, row, appeal.policy, appeal.directory, party, period, audience)
    )
  }
}

proof fn its_commitment_shows_it(
  commitment: Commitment,
  opener: Int,
  at: Int,
  records: Records,
  appeal: Appeal,
  party: PartyId,
  period: Period,
  audience: Audience,
) {
  spec all = records.all

  require is_commitment_of(commitment, all, opener), 0 <= at < all.size
  require at == opener or pays_toward(all, all[at], opener)
  require is_seen_giving(all, all[at], appeal.policy, appeal.directory, party, period, audience)

  claim gave_as_seen(commitment, appeal, party, period, audience)

  filter_is(commitment.payments, payment => not payment.is_anonymous)
}
