// Follows the records' links, to gather each promise and its cash into one commitment.
import ./commitments { Commitment, Payment }
import ./directory { DonorId }
import ./records { Record, RecordId, Records }

// The commitments are in the order of the records that begin them.
pub fn gather(records: Records) -> List<Commitment> {
  var gathered = Map<RecordId, Commitment>()
  for id: RecordId, record in records.all {
    if records.promise_paid_by(record) is none { gathered[id] = begin(records, id) }
  }

  for record in records.all {
    promise = records.promise_paid_by(record) else continue
    edit commitment = gathered.get(promise) else panic("a payment links to a promise")
    commitment.payments.push(payment(record))
  }

  gathered.values()
}

fn begin(records: Records, id: RecordId) -> Commitment {
  record = records.all[id]
  sources = records.sources_of(record)
  is_promise = record.kind is :pledge | :match_pledge
  Commitment {
    id: record.id,
    source: if record.kind is :match | :match_pledge { :employer_match } else { :donor },
    donor: record.donor,
    act_date: records.all[records.origin(id)].date,
    promised: if is_promise { record.amount } else { 0 },
    payments: if is_promise { [] } else { [payment(record)] },
    credited: credited(record),
    matched: sources.flat_map(source => credited(records.all[source])),
    is_anonymous: record.is_anonymous or sources.any(source => records.all[source].is_anonymous),
  }
}

fn payment(record: Record) -> Payment {
  Payment {
    date: record.date,
    payer: record.donor,
    amount: record.amount,
    credited: credited(record),
    is_anonymous: record.is_anonymous,
  }
}

fn credited(record: Record) -> List<DonorId> { [record.donor] + record.shared_with }
