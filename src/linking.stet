// Follows the records' links, to gather each promise and its cash into one commitment. Each
// counts at what's left of it, after refunds and write-offs.
import ./commitments { Commitment, Payment }
import ./records { Record, RecordId, Records }
import ./rows {
  cash_rows, first_act, is_hidden, is_promise, named_on, named_on_matched, openers, opens,
  pays_toward,
}

// The commitments are in the order of the records that begin them.
pub fn gather(records: Records) -> List<Commitment> {
  claim are_commitments_of(result, records.all, openers(records.all))

  var paid = payments_by_promise(records)
  var gathered = List<Commitment>()
  for id: RecordId, record in records.all {
    // Only the rows that are done have had their payments taken.
    invariant paid.size == records.all.size and every at in Int(id)..paid.size {
      are_payments_of(paid[at], records.all.filter(row => pays_toward(records.all, row, at)))
    }

    invariant are_commitments_of(
      gathered,
      records.all,
      range_list(0, Int(id)).filter(at => opens(records.all, at)),
    )

    if not record.takes_back() and records.promise_paid_by(record) is none {
      gathered.push(begin(records, id, replace(edit paid[Int(id)], [])))
    }
  }

  gathered
}

// Returns the payments toward each record, in the records' order.
fn payments_by_promise(records: Records) -> List<List<Payment>> {
  claim result.size == records.all.size
  claim every at in 0..result.size {
    are_payments_of(result[at], records.all.filter(row => pays_toward(records.all, row, at)))
  }

  var paid = List.filled(records.all.size, List<Payment>())
  for done, record in records.all {
    invariant every at in 0..paid.size {
      are_payments_of(
        paid[at],
        records.all[..done].filter(row => pays_toward(records.all, row, at)),
      )
    }

    if records.promise_paid_by(record) is some(promise) { paid[Int(promise)].push(payment(record)) }
  }

  paid
}

fn begin(records: Records, id: RecordId, take paid: List<Payment>) -> Commitment {
  proved require opens(records.all, Int(id))
  proved require are_payments_of(
    paid,
    records.all.filter(row => pays_toward(records.all, row, Int(id))),
  )
  claim is_commitment_of(result, records.all, Int(id))

  record = records.all[id]
  sources = records.sources_of(record)
  is_match_shared = sources.first() is some(matched) and records.all[matched].left > 0
  is_promised = record.kind is :pledge | :match_pledge
  Commitment {
    id: record.id,
    source: if record.kind is :match | :match_pledge { :employer_match } else { :donor },
    donor: record.donor,
    act_date: records.all[records.origin(id)].date,
    promised: if is_promised { record.left } else { 0 },
    payments: if is_promised { paid } else { [payment(record)] },
    credited: record.credited(),
    matched: if is_match_shared {
      sources.flat_map(source => records.all[source].credited())
    } else {
      []
    },
    is_anonymous: record.is_anonymous or sources.any(source => records.all[source].is_anonymous),
  }
}

fn payment(record: Record) -> Payment {
  claim is_payment_of(result, record)

  Payment {
    date: record.date,
    payer: record.donor,
    amount: record.left,
    credited: record.credited(),
    is_anonymous: record.is_anonymous,
  }
}

// Whether these are the commitments that the rows at `places` open, one for one.
pub spec fn are_commitments_of(commitments: [Commitment], all: [Record], places: [Int]) -> Bool {
  commitments.size == places.size
    and every i in 0..places.size { is_commitment_of(commitments[i], all, places[i]) }
}

pub spec fn is_commitment_of(commitment: Commitment, all: [Record], at: Int) -> Bool {
  if not opens(all, at) { return false }
  row = all[at]
  commitment.id == row.id
    and (commitment.source is :donor) == (row.kind is :gift | :pledge)
    and commitment.donor == row.donor
    and commitment.act_date == first_act(all, row).date
    and commitment.promised.units == (if is_promise(row) { row.left.units } else { 0 })
    and are_payments_of(commitment.payments, cash_rows(all, at))
    and commitment.credited == named_on(row)
    and commitment.matched == named_on_matched(all, row)
    and commitment.is_anonymous == is_hidden(all, row)
}

pub spec fn are_payments_of(payments: [Payment], cash: [Record]) -> Bool {
  payments.size == cash.size and every i in 0..cash.size { is_payment_of(payments[i], cash[i]) }
}

pub spec fn is_payment_of(paid: Payment, row: Record) -> Bool {
  paid.date == row.date
    and paid.payer == row.donor
    and paid.amount.units == row.left.units
    and paid.credited == named_on(row)
    and paid.is_anonymous == row.is_anonymous
}
