// The money. Every amount that's been promised or received belongs to exactly one commitment, which
// is what keeps it from being counted twice.
import time
import ./directory { DonorId }

pub type Money = Decimal(2)
pub type Amount = Money where it >= 0

// Whether the money is a donor's own giving, or an employer's match of it.
pub type Source = donor | employer_match

// Cash that has arrived, less its refunds. `credited` has the payer and those who share this
// payment.
pub data Payment {
  date: time.Date,
  payer: DonorId,
  amount: Amount,
  credited: List<DonorId> = [],
  is_anonymous: Bool,
}

// A promise, and the cash that has been paid on it. Cash that nobody promised, such as an outright
// gift, is a commitment with one payment and a promise of 0.
pub data Commitment {
  id: Text,
  source: Source,
  donor: DonorId,
  // The date of the pledge or gift that began it all, which decides the appeal that it belongs to.
  act_date: time.Date,
  // What's left of the promise, after its write-offs.
  promised: Amount,
  payments: List<Payment>,
  // The donor and those who share the commitment. They share each of its payments too.
  credited: List<DonorId> = [],
  // For a match, those who are credited with the giving that it matches. There are none if the
  // matched record was taken back in full.
  matched: List<DonorId> = [],
  // If this is true, all of its payments are anonymous, whatever they say.
  is_anonymous: Bool,
}

pub fn Commitment.received(self) -> Amount {
  claim result.units == @payments.sum(payment => payment.amount.units)

  @payments.sum(payment => payment.amount)
}

// Paying too much on one promise doesn't settle any other.
pub fn Commitment.outstanding(self) -> Amount { max(@promised - @received(), 0) }

pub data Totals { received: Amount, outstanding: Amount }

pub fn Totals.committed(self) -> Amount { @received + @outstanding }

pub fn totals(commitments: [Commitment]) -> Totals {
  // Each payment is counted once, and each commitment is worth the larger of its promise and its
  // cash.
  claim result.received.units == commitments.sum(each => cents_paid(each))
  claim result.received.units + result.outstanding.units
    == commitments.sum(each => cents_committed(each))

  var sums = Totals { received: 0, outstanding: 0 }
  for commitment in commitments {
    sums.received += commitment.received()
    sums.outstanding += commitment.outstanding()
  }

  sums
}

pub spec fn cents_paid(commitment: Commitment) -> Int {
  commitment.payments.sum(payment => payment.amount.units)
}

pub spec fn cents_committed(commitment: Commitment) -> Int {
  max(commitment.promised.units, cents_paid(commitment))
}

// The commitment without its anonymous payments.
pub spec fn named_part(commitment: Commitment) -> Commitment {
  Commitment {
    ..commitment,
    payments: commitment.payments.filter(payment => not payment.is_anonymous),
  }
}
