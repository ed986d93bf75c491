// What was taken back from an appeal, and the matches that an employer may want back as a result.
import ./appeal { Appeal }
import ./commitments { Amount }
import ./records { Record, RecordId, Records }

// Returns the appeal's refunds and write-offs, in file order. Each goes by the record that it links
// to, whatever its own date.
pub fn of(appeal: Appeal) -> List<Record> {
  appeal.records.all.filter(record => {
    record.takes_back() and record.link is some(target) and belongs(appeal, target)
  })
}

// `worth` and `giving` are what the match and the matched record are worth now.
pub data MatchToCheck { id: RecordId, matched: RecordId, worth: Amount, giving: Amount }

// Returns the appeal's matches that are still worth something, though some of the matched record
// was taken back. They're in file order.
pub fn matches_to_check(appeal: Appeal) -> List<MatchToCheck> {
  worth = worth_by_record(appeal.records)
  var found = List<MatchToCheck>()
  for id: RecordId, record in appeal.records.all {
    matched = appeal.records.matched_by(record) else continue
    is_adjusted = appeal.records.all[matched].left < appeal.records.all[matched].amount
    if is_adjusted and worth[Int(id)] > 0 and belongs(appeal, id) {
      found.push(MatchToCheck { id, matched, worth: worth[Int(id)], giving: worth[Int(matched)] })
    }
  }

  found
}

fn belongs(appeal: Appeal, giving: RecordId) -> Bool {
  appeal.policy.covers(appeal.records.all[appeal.records.origin(giving)].date)
}

// A record is worth what's left of it, or for a promise, what's been paid on it if that's more.
fn worth_by_record(records: Records) -> List<Amount> {
  var paid = List<Amount>.filled(records.all.size, 0)
  for record in records.all {
    if records.promise_paid_by(record) is some(promise) { paid[Int(promise)] += record.left }
  }

  List.filled_by(paid.size, at => max(records.all[at].left, paid[at]))
}
