// What was taken back from an appeal, and the matches that an employer may want back as a result.
import ./appeal { Appeal }
import ./commitments { Amount }
import ./records { Record, RecordId, Records }
import ./rows {
  cents_taken_back, cents_worth, is_adjustment, is_in_appeal, link_place, linked, opens_in,
  pays_toward,
}

// Returns the appeal's refunds and write-offs, in file order. Each goes by the record that it links
// to, whatever its own date.
pub fn of(appeal: Appeal) -> List<Record> {
  spec all = appeal.records.all
  claim result
    == all.filter(row => is_adjustment(row) and is_in_appeal(all, linked(all, row), appeal.policy))

  appeal.records.all.filter(record => {
    record.takes_back() and record.link is some(target) and belongs(appeal, target)
  })
}

// `worth` and `giving` are what the match and the matched record are worth now.
pub data MatchToCheck { id: RecordId, matched: RecordId, worth: Amount, giving: Amount }

// Returns the appeal's matches that are still worth something, though some of the matched record
// was taken back. They're in file order.
pub fn matches_to_check(appeal: Appeal) -> List<MatchToCheck> {
  claim every line in result { is_line_of(line, appeal) }
  claim every at in 0..appeal.records.all.size {
    if needs_checking(appeal, at) { result.any(line => Int(line.id) == at) }
  }

  claim every i in 1..result.size { result[i - 1].id < result[i].id }

  worth = worth_by_record(appeal.records)
  var found = List<MatchToCheck>()
  for id: RecordId, record in appeal.records.all {
    matched = appeal.records.matched_by(record) else continue
    is_adjusted = appeal.records.all[matched].left < appeal.records.all[matched].amount
    if is_adjusted and worth[Int(id)] > 0 and belongs(appeal, id) {
      found.push(MatchToCheck { id, matched, worth: worth[Int(id)], giving: worth[Int(matched)] })
    }
  }

  found
}

spec fn needs_checking(appeal: Appeal, at: Int) -> Bool {
  all = appeal.records.all
  opens_in(all, at, appeal.policy)
    and all[at].kind is :match | :match_pledge
    and cents_worth(all, at) > 0
    and cents_taken_back(all, link_place(all, at)) > 0
}

spec fn is_line_of(line: MatchToCheck, appeal: Appeal) -> Bool {
  all = appeal.records.all
  needs_checking(appeal, Int(line.id))
    and Int(line.matched) == link_place(all, Int(line.id))
    and line.worth.units == cents_worth(all, Int(line.id))
    and line.giving.units == cents_worth(all, Int(line.matched))
}

fn belongs(appeal: Appeal, giving: RecordId) -> Bool {
  appeal.policy.covers(appeal.records.all[appeal.records.origin(giving)].date)
}

// A record is worth what's left of it, or for a promise, what's been paid on it if that's more.
fn worth_by_record(records: Records) -> List<Amount> {
  claim result.size == records.all.size
  claim every at, amount in result { amount.units == cents_worth(records.all, at) }

  var paid = List<Amount>.filled(records.all.size, 0)
  for done, record in records.all {
    invariant every at, amount in paid {
      amount.units == records.all[..done]
        .filter(row => pays_toward(records.all, row, at))
        .sum(row => row.left.units)
    }

    if records.promise_paid_by(record) is some(promise) { paid[Int(promise)] += record.left }
  }

  List.filled_by(paid.size, at => max(records.all[at].left, paid[at]))
}
