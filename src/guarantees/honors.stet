// The rules about recognition and anonymity, from the rows that a user gives to the roll.
import ../appeal { Appeal }
import ../commitments { Commitment, Payment, cents_paid }
import ../directory { Directory, DonorId, PartyId }
import ../linking { are_payments_of, is_commitment_of }
import ../policy { Policy }
import ../recognition { by_party, cents_due, cents_naming, names }
import ../records { Record, Records }
import ../roll { Listing, cents_due_in_public, cents_in_public, honor_roll, places_every_name }
import ../rows {
  cash_rows, cents_recognized, cents_shared, has_member, is_hidden, is_private, link_place,
  named_on, named_on_matched, openers_in, opens_in, pays_toward, takes_from, total_recognized,
}
import ./insertion { cash_is_kept, is_added, left_is_kept, links_are_kept, moved, sum_gains_one }
import ./money { sum_by_rows }

// A party is recognized for just the rows that name a member, and once for each.
pub proof fn recognition_follows_the_rows(appeal: Appeal, records: Records, party: PartyId) {
  require appeal.is_made_from(records.all)

  spec all = records.all
  spec policy = appeal.policy
  spec known = appeal.directory
  claim if by_party(appeal.commitments, policy.recognition, known) returns recognized {
    recognized.of(party).units == total_recognized(all, policy, known, party, :staff)
  }

  spec parties = known.donors.map(donor => donor.party)
  prove every i, at in openers_in(all, policy) {
    cents_due(appeal.commitments[i], policy.recognition, parties, party)
      == cents_recognized(all, at, policy, known, party, :staff)
  } by {
    due_for_staff(appeal.commitments[i], records, at, policy, known, party)
  }

  sum_by_rows(
    appeal,
    all,
    each => cents_due(each, policy.recognition, parties, party),
    at => cents_recognized(all, at, policy, known, party, :staff),
  )
}

// The amount that places a name on the roll leaves out every row that's anonymous or linked to one.
pub proof fn the_roll_follows_the_rows(appeal: Appeal, records: Records, party: PartyId) {
  require appeal.is_made_from(records.all)

  spec all = records.all
  spec policy = appeal.policy
  spec known = appeal.directory
  claim cents_in_public(appeal, party) == total_recognized(all, policy, known, party, :public)

  spec parties = known.donors.map(donor => donor.party)
  prove every i, at in openers_in(all, policy) {
    cents_due_in_public(appeal.commitments[i], policy.recognition, parties, party)
      == cents_recognized(all, at, policy, known, party, :public)
  } by {
    due_in_public(appeal.commitments[i], records, at, policy, known, party)
  }

  sum_by_rows(
    appeal,
    all,
    each => cents_due_in_public(each, policy.recognition, parties, party),
    at => cents_recognized(all, at, policy, known, party, :public),
  )
}

// Adding a row that's anonymous or linked to one that is, anywhere in the file, puts no name on the
// roll, takes none off and moves none. That includes a refund or a write-off of anonymous giving.
// Any number of such rows can be added one at a time.
pub proof fn an_anonymous_row_moves_nobody(
  before: Appeal,
  after: Appeal,
  was: Records,
  now: Records,
  at: Size,
) {
  require before.is_made_from(was.all), after.is_made_from(now.all)
  require identical(before.policy, after.policy), identical(before.directory, after.directory)
  require is_added(was.all, now.all, at), is_private(now.all, now.all[at])
  claim if honor_roll(before) returns first {
    if honor_roll(after) returns second { first.named == second.named }
  }

  prove every party: PartyId {
    cents_in_public(before, party) == cents_in_public(after, party)
  } by {
    // Each roll goes by its own rows, and those come to the same amount.
    the_roll_follows_the_rows(before, was, party)
    the_roll_follows_the_rows(after, now, party)
    public_total_is_kept(was, now, at, before.policy, before.directory, party)
  }

  if honor_roll(before) returns first {
    if honor_roll(after) returns second {
      stays_listed(before, after, first.named, second.named)
      stays_listed(after, before, second.named, first.named)
      the_order_is_the_same(first.named, second.named)
    }
  }
}

proof fn the_order_is_the_same(a: [Listing], b: [Listing]) {
  require a.all(listing => b.has(listing)), b.all(listing => a.has(listing))
  require is_in_party_order(a), is_in_party_order(b)
  claim a == b

  if a.size > 0 and b.size > 0 {
    // Each list ends with its highest party, so they end alike.
    the_last_is_highest(a)
    the_last_is_highest(b)
    the_order_is_the_same(a[..a.size - 1], b[..b.size - 1])
  }
}

proof fn the_last_is_highest(named: [Listing]) {
  require is_in_party_order(named)
  claim every i in 0..named.size - 1 { named[i].party < named[named.size - 1].party }

  if named.size > 1 { the_last_is_highest(named[..named.size - 1]) }
}

spec fn is_in_party_order(named: [Listing]) -> Bool {
  every i in 1..named.size { named[i - 1].party < named[i].party }
}

proof fn stays_listed(a: Appeal, b: Appeal, in_a: [Listing], in_b: [Listing]) {
  require identical(a.policy, b.policy), identical(a.directory, b.directory)
  require every party: PartyId { cents_in_public(a, party) == cents_in_public(b, party) }
  require places_every_name(in_a, a), places_every_name(in_b, b)
  claim every listing in in_a { in_b.has(listing) }

  prove every listing in in_a { in_b.any(other => other.party == listing.party) }
}

proof fn public_total_is_kept(
  was: Records,
  now: Records,
  at: Int,
  policy: Policy,
  known: Directory,
  party: PartyId,
) {
  require is_added(was.all, now.all, at), is_private(now.all, now.all[at])
  claim total_recognized(was.all, policy, known, party, :public)
    == total_recognized(now.all, policy, known, party, :public)

  prove every i in 0..was.all.size {
    cents_recognized(was.all, i, policy, known, party, :public)
      == cents_recognized(now.all, moved(i, at), policy, known, party, :public)
  } by {
    public_share_is_kept(was, now, at, i, policy, known, party)
  }

  sum_gains_one(
    range_list(0, was.all.size),
    range_list(0, now.all.size),
    at,
    i => cents_recognized(was.all, i, policy, known, party, :public),
    i => cents_recognized(now.all, i, policy, known, party, :public),
  )
}

proof fn public_share_is_kept(
  was: Records,
  now: Records,
  at: Int,
  place: Int,
  policy: Policy,
  known: Directory,
  party: PartyId,
) {
  require is_added(was.all, now.all, at),
    is_private(now.all, now.all[at]),
    0 <= place < was.all.size
  claim cents_recognized(was.all, place, policy, known, party, :public)
    == cents_recognized(now.all, moved(place, at), policy, known, party, :public)

  links_are_kept(was, now, at, place)

  // The public sees nothing of a hidden commitment, before or after.
  if is_hidden(was.all, was.all[place]) or not opens_in(was.all, place, policy) { return }

  prove every i in 0..was.all.size {
    now.all[moved(i, at)].left == was.all[i].left or is_hidden(was.all, was.all[i])
  } by {
    links_are_kept(was, now, at, i)
    left_is_kept(was, now, at, i)
  }

  prove not takes_from(now.all[at], link_place(now.all, moved(place, at)))

  prove if pays_toward(now.all, now.all[at], moved(place, at)) {
    now.all[at].is_anonymous or is_hidden(now.all, now.all[moved(place, at)])
  }

  cash_is_kept(was, now, at, place, row => cents_shared(row, true, known, party, :public))
  cash_is_kept(was, now, at, place, row => cents_shared(row, false, known, party, :public))
}

proof fn due_for_staff(
  commitment: Commitment,
  records: Records,
  at: Int,
  policy: Policy,
  known: Directory,
  party: PartyId,
) {
  require is_commitment_of(commitment, records.all, at), opens_in(records.all, at, policy)

  spec parties = known.donors.map(donor => donor.party)
  claim cents_due(commitment, policy.recognition, parties, party)
    == cents_recognized(records.all, at, policy, known, party, :staff)

  spec cash = cash_rows(records.all, at)
  names_a_member(commitment.credited, known, party)
  names_a_member(commitment.matched, known, party)
  prove cents_paid(commitment) == cash.sum(row => cents_shared(row, true, known, party, :staff))
  prove every i in 0..cash.size {
    names(commitment.payments[i].credited, parties, party)
      == has_member(named_on(cash[i]), known, party)
  } by {
    names_a_member(commitment.payments[i].credited, known, party)
  }

  prove cents_naming(commitment.payments, parties, party)
    == cash.sum(row => cents_shared(row, false, known, party, :staff))
}

proof fn due_in_public(
  commitment: Commitment,
  records: Records,
  at: Int,
  policy: Policy,
  known: Directory,
  party: PartyId,
) {
  require is_commitment_of(commitment, records.all, at), opens_in(records.all, at, policy)

  spec parties = known.donors.map(donor => donor.party)
  claim cents_due_in_public(commitment, policy.recognition, parties, party)
    == cents_recognized(records.all, at, policy, known, party, :public)

  spec cash = cash_rows(records.all, at)
  spec named = commitment.payments.filter(payment => not payment.is_anonymous)
  names_a_member(commitment.credited, known, party)
  names_a_member(commitment.matched, known, party)
  filter_sum(
    commitment.payments,
    payment => not payment.is_anonymous,
    payment => payment.amount.units,
  )
  prove named.sum(payment => payment.amount.units)
    == cash.sum(row => cents_shared(row, true, known, party, :public))
  prove every i in 0..cash.size {
    names(commitment.payments[i].credited, parties, party)
      == has_member(named_on(cash[i]), known, party)
  } by {
    names_a_member(commitment.payments[i].credited, known, party)
  }

  filter_sum(
    commitment.payments,
    payment => not payment.is_anonymous,
    payment => if names(payment.credited, parties, party) { payment.amount.units } else { 0 },
  )
  prove cents_naming(named, parties, party)
    == cash.sum(row => cents_shared(row, false, known, party, :public))
}

proof fn names_a_member(donors: [DonorId], known: Directory, party: PartyId) {
  claim names(donors, known.donors.map(donor => donor.party), party)
    == has_member(donors, known, party)
}
