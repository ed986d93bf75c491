// The linked records of giving, and the order in which they're checked. Each step of `read` has its
// rules in a part of this module, in records/.
import csv
import time
import ./commitments { Amount, Money }
import ./directory { Directory, DonorId, donors_file }
import ./policy { Positive }
import ./rows {
  can_adjust, cents_taken_back, is_adjustment, is_double_entry, is_own_match,
  is_shared_with_employee, is_well_linked, link_place, linked, pays_a_promise,
}
import ./sheet { Problem, Required, Row }

part records/cells, records/links, records/taking_back, records/employees, records/double_entry

pub const file = "gifts.csv"

pub table Kind | link_rule: Str {
  gift         | "a gift has no link, and cash toward a pledge is a payment"
  pledge       | "a pledge has no link"
  payment      | "a payment links to a pledge or a match_pledge"
  match_pledge | "a match_pledge links to a gift, a pledge or a payment on a pledge"
  match        | "a match links to a gift, a pledge, a payment on a pledge or a match_pledge"
  refund       | "a refund links to a gift, a payment or a match"
  write_off    | "a write_off links to a pledge or a match_pledge"
}

pub type RecordId = index of Records.all

pub data Record {
  id: Text,
  line: Int,
  date: time.Date,
  kind: Kind,
  donor: DonorId,
  amount: Positive,
  // The amount, less this record's refunds or write-offs.
  left: Amount,
  link: RecordId?,
  shared_with: List<DonorId>,
  is_anonymous: Bool,
}

pub fn Record.takes_back(self) -> Bool { @kind is :refund | :write_off }

pub fn Record.credited(self) -> List<DonorId> { [@donor] + @shared_with }

// Only `read` makes these, so any sum of the giving, or of what's taken back, fits in Money.
pub type Records { pub readonly all: List<Record> }
  claim every record in @all { is_well_linked(@all, record) }
  // What's left is never negative, so no more is taken back from a record than its amount.
  claim every at, record in @all {
    record.left.units == record.amount.units - cents_taken_back(@all, at)
  }

// Each step goes through the whole file before the next begins, and the first mistake that's found
// is the one reported. So moving a step changes which of several mistakes a user is told about.
// Every step after `check_links` also relies on the links being good.
pub fn read(text: Str, directory: Directory) -> Records {
  claim if succeeds {
    every promise in 0..result.all.size {
      every other in 0..result.all.size { not is_double_entry(result.all, promise, other) }
    }
  }

  claim if succeeds {
    every record in result.all { not is_own_match(result.all, record, directory) }
  }

  claim if succeeds {
    every record in result.all { not is_shared_with_employee(result.all, record, directory) }
  }

  claim if succeeds {
    every record in result.all {
      not is_adjustment(record) or can_adjust(record, linked(result.all, record))
    }
  }

  var all = records_as_entered(text, directory)
  check_links(all)
  take_back(edit all)
  records = Records { all }
  records.check_own_matches(directory)
  records.check_promised_matches()
  records.check_total()
  records.check_match_sharers(directory)
  records
}

fn problem(line: Int, message: Str) -> Problem { Problem { file, line, message } }

// Refunds and write-offs are left out, since they add up to no more than the giving does.
fn Records.check_total(self) {
  var total: Money = 0
  for record in @all {
    if record.takes_back() { continue }
    total = total.checked_add(record.amount)
      else fail problem(record.line, "the amounts are too large to add up")
  }
}
