// The rules about the roll's stars, from the rows that a user gives.
import ../appeal { Appeal }
import ../commitments { Commitment }
import ../directory { Directory, PartyId }
import ../households { standings }
import ../linking { is_commitment_of }
import ../policy { Policy }
import ../records { Records }
import ../roll { gave_in_public, has_given_in_public, renewed_in_public }
import ../rows {
  Period, cash_rows, has_named_giving, is_giving, is_hidden, is_household, is_named_giving,
  is_private, is_promise, link_place, openers, openers_in, openers_outside, opens, opens_in,
  pays_a_promise, pays_toward,
}
import ./insertion { is_added, left_is_kept, links_are_kept, moved }
import ./statuses { giving_follows_the_rows }

// Only a household earns a star, and just if it has named giving both in this appeal and before it.
pub proof fn stars_follow_the_rows(appeal: Appeal, records: Records, party: PartyId) {
  require appeal.is_made_from(records.all)

  spec all = records.all
  spec known = appeal.directory
  claim if renewed_in_public(appeal) returns starred {
    starred.has(party)
      == (is_household(known, party)
        and has_named_giving(all, appeal.policy, known, party, :during)
        and has_named_giving(all, appeal.policy, known, party, :earlier(none)))
  }

  // A star asks about two periods, and each has the answer that the rows give.
  named_giving_follows_the_rows(appeal, records, party, :during)
  named_giving_follows_the_rows(appeal, records, party, :earlier(none))
}

// Nobody is thanked for coming back unless the staff's list has them as renewed too.
pub proof fn a_starred_household_has_renewed(appeal: Appeal, records: Records, party: PartyId) {
  require appeal.is_made_from(records.all)
  claim if renewed_in_public(appeal) returns starred and standings(appeal) returns found {
    if starred.has(party) {
      found.any(standing => standing.party == party and standing.status is :renewed)
    }
  }

  stars_follow_the_rows(appeal, records, party)
  giving_follows_the_rows(appeal, records, party, :during)
  giving_follows_the_rows(appeal, records, party, :earlier(none))
}

// Adding a row that's anonymous or linked to one that is, anywhere in the file, adds no star and
// takes none away. That includes a refund or a write-off of anonymous giving.
pub proof fn an_anonymous_row_changes_no_star(
  before: Appeal,
  after: Appeal,
  was: Records,
  now: Records,
  at: Size,
  party: PartyId,
) {
  require before.is_made_from(was.all), after.is_made_from(now.all)
  require identical(before.policy, after.policy), identical(before.directory, after.directory)
  require is_added(was.all, now.all, at), is_private(now.all, now.all[at])
  claim if renewed_in_public(before) returns first and renewed_in_public(after) returns second {
    first.has(party) == second.has(party)
  }

  // Each roll's stars go by its own rows, and those have the same named giving.
  stars_follow_the_rows(before, was, party)
  stars_follow_the_rows(after, now, party)
  named_giving_is_kept(was, now, at, before.policy, before.directory, party, :during)
  named_giving_is_kept(was, now, at, before.policy, before.directory, party, :earlier(none))
}

proof fn named_giving_is_kept(
  was: Records,
  now: Records,
  at: Int,
  policy: Policy,
  known: Directory,
  party: PartyId,
  period: Period,
) {
  require is_added(was.all, now.all, at), is_private(now.all, now.all[at])
  claim has_named_giving(was.all, policy, known, party, period)
    == has_named_giving(now.all, policy, known, party, period)

  prove every i in 0..was.all.size {
    is_named_giving(was.all, was.all[i], policy, known, party, period)
      == is_named_giving(now.all, now.all[moved(i, at)], policy, known, party, period)
  } by {
    links_are_kept(was, now, at, i)
    left_is_kept(was, now, at, i)
  }

  prove every i in 0..now.all.size {
    if is_named_giving(now.all, now.all[i], policy, known, party, period) {
      i != at
        and is_named_giving(
          was.all,
          was.all[if i < at { i } else { i - 1 }],
          policy,
          known,
          party,
          period,
        )
    }
  }
}

proof fn named_giving_follows_the_rows(
  appeal: Appeal,
  records: Records,
  party: PartyId,
  period: Period,
) {
  require appeal.is_made_from(records.all)

  spec all = records.all
  spec policy = appeal.policy
  spec is_given = has_named_giving(all, policy, appeal.directory, party, period)
  claim has_given_in_public(appeal, party, period) == is_given

  prove every i, at in openers_in(all, policy) {
    if gave_in_public(appeal.commitments[i], appeal, party, period) { is_given }
  } by {
    a_named_row_shows_it(appeal.commitments[i], at, records, appeal, party, period)
  }

  prove every i, at in openers_outside(all, policy) {
    if gave_in_public(appeal.other_commitments[i], appeal, party, period) { is_given }
  } by {
    a_named_row_shows_it(appeal.other_commitments[i], at, records, appeal, party, period)
  }

  prove every at in 0..all.size {
    if is_named_giving(all, all[at], policy, appeal.directory, party, period) {
      has_given_in_public(appeal, party, period)
    }
  } by {
    spec opener = if pays_a_promise(all, all[at]) { link_place(all, at) } else { at }
    prove opens(all, opener)
    prove range_list(0, all.size)[opener] == opener
    prove openers(all).has(opener)
    if openers_in(all, policy).find(opener) is some(i) {
      its_named_part_shows_it(appeal.commitments[i], opener, at, records, appeal, party, period)
    }

    if openers_outside(all, policy).find(opener) is some(i) {
      its_named_part_shows_it(
        appeal.other_commitments[i],
        opener,
        at,
        records,
        appeal,
        party,
        period,
      )
    }
  }
}

proof fn a_named_row_shows_it(
  commitment: Commitment,
  at: Int,
  records: Records,
  appeal: Appeal,
  party: PartyId,
  period: Period,
) {
  spec all = records.all

  require is_commitment_of(commitment, all, at), gave_in_public(commitment, appeal, party, period)

  claim has_named_giving(all, appeal.policy, appeal.directory, party, period)

  filter_is(all, row => pays_toward(all, row, at))
  filter_is(commitment.payments, payment => not payment.is_anonymous)
  if not is_giving(all, all[at], appeal.policy, appeal.directory, party, period) {
    prove is_promise(all[at])
    prove every row in cash_rows(all, at) {
      all.has(row) and is_hidden(all, row) == row.is_anonymous
    }

    prove cash_rows(all, at).any(row => {
      not row.is_anonymous and is_giving(all, row, appeal.policy, appeal.directory, party, period)
    })
  }
}

proof fn its_named_part_shows_it(
  commitment: Commitment,
  opener: Int,
  at: Int,
  records: Records,
  appeal: Appeal,
  party: PartyId,
  period: Period,
) {
  spec all = records.all

  require is_commitment_of(commitment, all, opener), 0 <= at < all.size
  require at == opener or pays_toward(all, all[at], opener)
  require is_named_giving(all, all[at], appeal.policy, appeal.directory, party, period)

  claim gave_in_public(commitment, appeal, party, period)

  filter_is(commitment.payments, payment => not payment.is_anonymous)
}
