// The credit that's due to each donor and each household. Many people may be recognized for the
// same money, so nothing here is ever added to the appeal's totals.
import ./commitments { Amount, Commitment }
import ./directory { Directory, DonorId, PartyId }
import ./policy { Counting }

// Some money, and everyone who's recognized for the whole of it. A donor may be listed twice.
pub data Credit { amount: Amount, donors: List<DonorId> }

// Each payment is one credit, and what's still owed is another, so no money is in two of them.
pub fn credits(commitment: Commitment, counting: Counting) -> List<Credit> {
  var sharers = copy commitment.credited
  if counting.counts_cash(commitment.source) { sharers.extend(commitment.matched) }

  var found = commitment.payments.map(payment => {
    Credit { amount: payment.amount, donors: payment.credited + sharers }
  })

  if counting.counts_promises(commitment.source) {
    found.push(Credit { amount: commitment.outstanding(), donors: sharers })
  }

  found
}

// An amount for each donor or party, which is 0 until something is added.
pub type Tally<K: Key + Plain> { amounts: Map<K, Amount> }

pub fn Tally.new<K: Key + Plain>() -> Tally<K> { Tally { amounts: Map() } }

pub fn Tally.of(self, key: K) -> Amount { @amounts.get(key) else 0 }

pub fn Tally.add(edit self, key: K, amount: Amount) { @amounts[key] = @of(key) + amount }

pub fn by_donor(commitments: [Commitment], counting: Counting) -> Tally<DonorId> {
  tally(commitments, counting, donor => donor)
}

pub fn by_party(
  commitments: [Commitment],
  counting: Counting,
  directory: Directory,
) -> Tally<PartyId> {
  tally(commitments, counting, donor => directory.donors[donor].party)
}

fn tally<K: Key + Plain>(
  commitments: [Commitment],
  counting: Counting,
  group_of: fn(DonorId) -> K,
) -> Tally<K> {
  var recognized = Tally<K>.new()
  for commitment in commitments {
    for credit in credits(commitment, counting) {
      for group in Set.of(credit.donors.map(group_of)) { recognized.add(group, credit.amount) }
    }
  }

  recognized
}

// `paid` and `owed` are the donor's own money, so they add up to the appeal's totals.
pub data DonorCredit { donor: DonorId, paid: Amount, owed: Amount, recognition: Amount }

// Leaves out the donors who have no credit of any kind.
pub fn donor_credits(
  commitments: [Commitment],
  counting: Counting,
  directory: Directory,
) -> List<DonorCredit> {
  var paid = Tally<DonorId>.new(), owed = Tally<DonorId>.new()
  for commitment in commitments {
    owed.add(commitment.donor, commitment.outstanding())
    for payment in commitment.payments { paid.add(payment.payer, payment.amount) }
  }

  recognized = by_donor(commitments, counting)
  var lines = List<DonorCredit>()
  for donor: DonorId, _ in directory.donors {
    line = DonorCredit {
      donor,
      paid: paid.of(donor),
      owed: owed.of(donor),
      recognition: recognized.of(donor),
    }

    if line.paid > 0 or line.owed > 0 or line.recognition > 0 { lines.push(line) }
  }

  lines
}
