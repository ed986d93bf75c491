// The credit that's due to each donor and each household. Many people may be recognized for the
// same money, so nothing here is ever added to the appeal's totals.
import ./commitments { Amount, Commitment, Payment, cents_committed, cents_paid }
import ./directory { Directory, DonorId, PartyId }
import ./policy { Counting }

// An amount for each donor or party, which is 0 until something is added.
pub type Tally<K: Key + Plain> { amounts: Map<K, Amount> }

pub fn Tally.new<K: Key + Plain>() -> Tally<K> { Tally { amounts: Map() } }

pub fn Tally.of(self, key: K) -> Amount { @amounts.get(key) else 0 }

pub fn Tally.add(edit self, key: K, amount: Amount) { @amounts[key] = @of(key) + amount }

pub fn by_party(
  commitments: [Commitment],
  counting: Counting,
  directory: Directory,
) -> Tally<PartyId> {
  spec parties = directory.donors.map(donor => donor.party)
  claim every party: PartyId {
    result.of(party).units == commitments.sum(each => cents_due(each, counting, parties, party))
  }

  // However many members share a gift, their household never gets more than was committed.
  claim every party: PartyId {
    result.of(party).units <= commitments.sum(each => cents_committed(each))
  }

  tally(commitments, counting, directory.donors.map(donor => donor.party))
}

// `groups` has each donor's group, in the directory's order.
fn tally<K: Key + Plain>(commitments: [Commitment], counting: Counting, groups: [K]) -> Tally<K> {
  claim every group: K {
    result.of(group).units == commitments.sum(each => cents_due(each, counting, groups, group))
  }

  var recognized = Tally<K>.new()
  for commitment in commitments { recognized.add_commitment(commitment, counting, groups) }

  recognized
}

// Each payment is shared out, and then what's still owed, so no money is shared out twice.
fn Tally.add_commitment(edit self, commitment: Commitment, counting: Counting, groups: [K]) {
  claim every group: K {
    @of(group).units == (old self).of(group).units + cents_due(commitment, counting, groups, group)
  }

  var sharers = copy commitment.credited
  if counting.counts_cash(commitment.source) { sharers.extend(commitment.matched) }

  for at, payment in commitment.payments {
    invariant every group: K {
      @of(group).units
        == (old self).of(group).units
          + if names(sharers, groups, group) {
            commitment.payments[..at].sum(each => each.amount.units)
          } else {
            cents_naming(commitment.payments[..at], groups, group)
          }
    }

    @share(payment.amount, payment.credited + copy sharers, groups)
  }

  if counting.counts_promises(commitment.source) {
    @share(commitment.outstanding(), sharers, groups)
  }
}

// Adds the whole amount to each group that has any of these donors, once.
fn Tally.share(edit self, amount: Amount, donors: [DonorId], groups: [K]) {
  claim every group: K {
    @of(group).units
      == (old self).of(group).units + if names(donors, groups, group) { amount.units } else { 0 }
  }

  for group in Set.of(donors.map(donor => groups[Int(donor)])) { @add(group, amount) }
}

// What a group is recognized for. It only matters whether a member is named, and not how many are.
pub spec fn cents_due<K: Key + Plain>(
  commitment: Commitment,
  counting: Counting,
  groups: [K],
  group: K,
) -> Int {
  counts_promise = match commitment.source {
    :donor => counting.pledges is :promised
    :employer_match => counting.matches is :promised
  }

  if not shares_all(commitment, counting, groups, group) {
    cents_naming(commitment.payments, groups, group)
  } else if counts_promise {
    cents_committed(commitment)
  } else {
    cents_paid(commitment)
  }
}

spec fn shares_all<K: Key + Plain>(
  commitment: Commitment,
  counting: Counting,
  groups: [K],
  group: K,
) -> Bool {
  is_excluded = commitment.source is :employer_match and counting.matches is :excluded
  names(commitment.credited, groups, group)
    or (names(commitment.matched, groups, group) and not is_excluded)
}

pub spec fn cents_naming<K: Key + Plain>(payments: [Payment], groups: [K], group: K) -> Int {
  payments.sum(payment => if names(payment.credited, groups, group) {
    payment.amount.units
  } else {
    0
  })
}

pub spec fn names<K: Key + Plain>(donors: [DonorId], groups: [K], group: K) -> Bool {
  donors.any(donor => Int(donor) < groups.size and groups[Int(donor)] == group)
}

// `paid` and `owed` are the donor's own money, so they add up to the appeal's totals.
pub data DonorCredit { donor: DonorId, paid: Amount, owed: Amount, recognition: Amount }

// Leaves out the donors who have no credit of any kind.
pub fn donor_credits(
  commitments: [Commitment],
  counting: Counting,
  directory: Directory,
) -> List<DonorCredit> {
  claim result.sum(line => line.paid.units) == commitments.sum(each => cents_paid(each))
  claim result.sum(line => line.owed.units)
    == commitments.sum(each => cents_committed(each) - cents_paid(each))

  // Each donor has at most one line, with their own money on it.
  claim every i in 1..result.size { result[i - 1].donor < result[i].donor }
  claim every line in result {
    line.paid.units == commitments.sum(each => cents_paid_by(each.payments, Int(line.donor)))
      and line.owed.units == commitments.sum(each => cents_owed_by(each, Int(line.donor)))
  }

  paid = paid_by_donor(commitments, directory.donors.size)
  owed = owed_by_donor(commitments, directory.donors.size)
  everyone = List.filled_by(directory.donors.size, at => DonorId.at(directory.donors, at))
  recognized = tally(commitments, counting, everyone)
  var lines = List<DonorCredit>()
  for at, donor in everyone {
    // Each line so far is an earlier donor's, with their own money on it.
    invariant every line in lines {
      Int(line.donor) < at
        and line.paid == paid[Int(line.donor)]
        and line.owed == owed[Int(line.donor)]
    }

    line = DonorCredit { donor, paid: paid[at], owed: owed[at], recognition: recognized.of(donor) }
    if line.paid > 0 or line.owed > 0 or line.recognition > 0 { lines.push(line) }
  }

  lines
}

// Returns the cash from each donor, in the directory's order.
fn paid_by_donor(commitments: [Commitment], donor_count: Size) -> List<Amount> {
  claim result.size == donor_count
  claim result.sum(amount => amount.units) == commitments.sum(each => cents_paid(each))
  claim every donor, amount in result {
    amount.units == commitments.sum(each => cents_paid_by(each.payments, donor))
  }

  var paid = List<Amount>.filled(donor_count, 0)
  for commitment in commitments { add_payments(edit paid, commitment.payments) }

  paid
}

fn add_payments(edit paid: List<Amount>, payments: [Payment]) {
  claim paid.size == old paid.size
  claim paid.sum(amount => amount.units)
    == (old paid).sum(amount => amount.units) + payments.sum(payment => payment.amount.units)
  claim every donor, amount in paid {
    amount.units == (old paid)[donor].units + cents_paid_by(payments, donor)
  }

  for payment in payments { paid[Int(payment.payer)] += payment.amount }
}

// Returns what each donor still owes, in the directory's order.
fn owed_by_donor(commitments: [Commitment], donor_count: Size) -> List<Amount> {
  claim result.size == donor_count
  claim result.sum(amount => amount.units)
    == commitments.sum(each => cents_committed(each) - cents_paid(each))
  claim every donor, amount in result {
    amount.units == commitments.sum(each => cents_owed_by(each, donor))
  }

  var owed = List<Amount>.filled(donor_count, 0)
  for commitment in commitments { owed[Int(commitment.donor)] += commitment.outstanding() }

  owed
}

spec fn cents_paid_by(payments: [Payment], donor: Int) -> Int {
  payments.sum(payment => if Int(payment.payer) == donor { payment.amount.units } else { 0 })
}

spec fn cents_owed_by(commitment: Commitment, donor: Int) -> Int {
  if Int(commitment.donor) == donor {
    cents_committed(commitment) - cents_paid(commitment)
  } else {
    0
  }
}
