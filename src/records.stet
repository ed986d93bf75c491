// Reads the linked records of giving, and refuses any that don't fit together.
import csv
import time
import ./commitments { Amount, Money }
import ./directory { Directory, DonorId, donors_file }
import ./policy { Positive }
import ./rows {
  can_adjust, cents_taken_back, is_adjustment, is_double_entry, is_own_match,
  is_shared_with_employee, is_well_linked, link_place, linked, pays_a_promise,
}
import ./sheet { Problem, Required, Row }

pub const file = "gifts.csv"

pub table Kind | link_rule: Str {
  gift         | "a gift has no link, and cash toward a pledge is a payment"
  pledge       | "a pledge has no link"
  payment      | "a payment links to a pledge or a match_pledge"
  match_pledge | "a match_pledge links to a gift, a pledge or a payment on a pledge"
  match        | "a match links to a gift, a pledge, a payment on a pledge or a match_pledge"
  refund       | "a refund links to a gift, a payment or a match"
  write_off    | "a write_off links to a pledge or a match_pledge"
}

pub type RecordId = index of Records.all

pub data Record {
  id: Text,
  line: Int,
  date: time.Date,
  kind: Kind,
  donor: DonorId,
  amount: Positive,
  // The amount, less this record's refunds or write-offs.
  left: Amount,
  link: RecordId?,
  shared_with: List<DonorId>,
  is_anonymous: Bool,
}

pub fn Record.takes_back(self) -> Bool { @kind is :refund | :write_off }

pub fn Record.credited(self) -> List<DonorId> { [@donor] + @shared_with }

// Only `read` makes these, so any sum of the giving, or of what's taken back, fits in Money.
pub type Records { pub readonly all: List<Record> }
  claim every record in @all { is_well_linked(@all, record) }
  // What's left is never negative, so no more is taken back from a record than its amount.
  claim every at, record in @all {
    record.left.units == record.amount.units - cents_taken_back(@all, at)
  }

data GiftRow {
  id: Required,
  date: time.Date,
  kind: Kind,
  donor: Required,
  amount: Positive,
  link: Text?,
  shared_with: Text,
  anonymous: Text,
}

GiftRow is csv.Csv

pub fn read(text: Str, directory: Directory) -> Records {
  claim if succeeds {
    every promise in 0..result.all.size {
      every other in 0..result.all.size { not is_double_entry(result.all, promise, other) }
    }
  }

  claim if succeeds {
    every record in result.all { not is_own_match(result.all, record, directory) }
  }

  claim if succeeds {
    every record in result.all { not is_shared_with_employee(result.all, record, directory) }
  }

  claim if succeeds {
    every record in result.all {
      not is_adjustment(record) or can_adjust(record, linked(result.all, record))
    }
  }

  rows = sheet.read_rows<GiftRow>(file, text, check_row: check_amount)
  positions = sheet.positions_by_id(file, rows, row => row.id)
  var all = rows.map(row => unlinked_record(row, directory))

  // A link may name a later row.
  for position, row in rows {
    invariant every record in all { record.left == record.amount }

    link = row.cells.link else continue
    target = positions.get(link) else fail problem(row.line, "there's no record {link} to link to")
    all[position].link = RecordId(target)
  }

  check_links(all)
  take_back(edit all)
  records = Records { all }
  records.check_own_matches(directory)
  records.check_promised_matches()
  records.check_total()
  records.check_match_sharers(directory)
  records
}

// Returns the promise that this record pays toward, if any.
pub fn Records.promise_paid_by(self, record: Record) -> RecordId? {
  link = try record.link
  pays_a_match = record.kind is :match and @all[link].kind is :match_pledge
  if record.kind is :payment or pays_a_match { link } else { none }
}

// Returns the giving that this record begins a match of, if any.
pub fn Records.matched_by(self, record: Record) -> RecordId? {
  if not record.takes_back() and @promise_paid_by(record) is none { record.link } else { none }
}

// Returns the record that this one links to, the one that that links to, and so on.
pub fn Records.sources_of(self, record: Record) -> List<RecordId> {
  claim if is_well_linked(@all, record) and not is_adjustment(record) {
    is_chain(@all, record, result)
  }

  link = record.link else return []
  [link] + @sources_of(@all[link])
}

spec fn is_chain(all: [Record], record: Record, ids: [RecordId]) -> Bool {
  ids.size <= 3
    and ids.get(0) == record.link
    and ids.get(1) == (if ids.size > 0 { linked(all, record).link } else { none })
    and ids.get(2) == (if ids.size > 1 { linked(all, linked(all, record)).link } else { none })
}

// Returns the pledge or gift that a record's links lead back to, which may be itself.
pub fn Records.origin(self, id: RecordId) -> RecordId {
  claim if not is_adjustment(@all[id]) {
    Int(result) == link_place(@all, link_place(@all, link_place(@all, Int(id))))
  }

  @sources_of(@all[id]).last() else id
}

fn problem(line: Int, message: Str) -> Problem { Problem { file, line, message } }

// Someone who writes 1.500 may mean 1,500. Once it's a number, it can't be told from 1.50.
fn check_amount(row: csv.Reader) {
  amount = row.get("amount") else panic("the file has every column")
  if amount.trim().cut('.').1 is some(places)
      and places.size == 3
      and places.bytes.all(byte => byte.is_digit()) {
    advice = "so write it like 1500 or 1.50"
    fail problem(row.line, "amount: can't have three digits after the point, {advice}")
  }
}

fn unlinked_record(row: Row<GiftRow>, directory: Directory) -> Record {
  claim if succeeds { result.left == result.amount }

  cells = row.cells
  sharers = cells.shared_with.split(';').map(id => id.trim()).filter(id => not id.is_empty())
  Record {
    id: cells.id,
    line: row.line,
    date: cells.date,
    kind: cells.kind,
    donor: known_donor(cells.donor, directory, row.line),
    amount: cells.amount,
    left: cells.amount,
    link: none,
    shared_with: sharers.map(id => known_donor(id, directory, row.line)),
    is_anonymous: yes_or_no(cells.anonymous.lower_ascii())
      else fail problem(row.line, "anonymous: must be yes, no or blank"),
  }
}

fn known_donor(id: Str, directory: Directory, line: Int) -> DonorId {
  directory.find_donor(id) else fail problem(line, "there's no donor {id} in {donors_file}")
}

table yes_or_no(word: Str) -> Bool? {
  "yes"      => true
  "no" or "" => false
  else       => none
}

// `beyond` is the kind of record that the target itself links to. A match is never matched, and
// nothing links to a refund or a write-off, so links can't run in a circle.
table may_link(kind: Kind, target: Kind?, beyond: Kind?) -> Bool {
  :gift or :pledge        | none                                 | _             => true
  :payment                | some(:pledge)                        | _             => true
  :payment or :match      | some(:match_pledge)                  | _             => true
  :match or :match_pledge | some(:gift) or some(:pledge)         | _             => true
  :match or :match_pledge | some(:payment)                       | some(:pledge) => true
  :refund                 | some(:gift) or some(:payment)        | _             => true
  :refund                 | some(:match)                         | _             => true
  :write_off              | some(:pledge) or some(:match_pledge) | _             => true
  _                       | _                                    | _             => false
}

fn check_links(all: [Record]) {
  claim succeeds == every record in all { is_well_linked(all, record) }

  for record in all {
    target = record.link.map(link => all[Int(link)].kind)
    beyond = if record.link is some(link) {
      all[Int(link)].link.map(next => all[Int(next)].kind)
    } else {
      none
    }

    if not may_link(record.kind, target, beyond) {
      fail problem(record.line, record.kind.link_rule)
    }
  }
}

// Takes each refund and write-off from what's left of the record that it links to, in file order.
fn take_back(edit all: List<Record>) {
  proved require every record in all {
    is_well_linked(all, record) and record.left == record.amount
  }

  claim if succeeds { has_taken_back(all, old all, all.size) }
  claim succeeds == fit_their_rows(old all, (old all).size)

  for at in 0..all.size {
    invariant has_taken_back(all, old all, at) and fit_their_rows(old all, at)

    if not all[at].takes_back() { continue }
    target = Int(all[at].link else panic("the links were checked"))
    check_adjustment(all[at], all[target])
    all[target].left -= all[at].amount
  }
}

// Whether `now` is `was`, less the refunds and write-offs among its first `done` records.
spec fn has_taken_back(now: [Record], was: [Record], done: Int) -> Bool {
  0 <= done <= was.size and now.size == was.size and every at in 0..was.size {
    identical(now[at], Record { ..was[at], left: now[at].left })
      and now[at].left.units == was[at].amount.units - cents_taken_back(was[..done], at)
  }
}

spec fn fit_their_rows(all: [Record], done: Int) -> Bool {
  0 <= done <= all.size
    and (every at in 0..done {
      not is_adjustment(all[at]) or can_adjust(all[at], linked(all, all[at]))
    })
    and every at in 0..all.size { cents_taken_back(all[..done], at) <= all[at].amount.units }
}

fn check_adjustment(adjustment: Record, target: Record) {
  claim succeeds == (can_adjust(adjustment, target) and adjustment.amount <= target.left)

  rule = if adjustment.donor != target.donor {
    "has to have the same donor as {target.id}"
  } else if adjustment.date < target.date {
    "can't be dated before {target.id}"
  } else if not adjustment.shared_with.is_empty() {
    "can't name sharers, since it takes those of {target.id}"
  } else if adjustment.is_anonymous {
    "can't be marked anonymous, since it takes that from {target.id}"
  } else if adjustment.amount > target.left {
    "can't be more than the {target.left} that's left of {target.id}"
  } else {
    return
  }

  fail problem(adjustment.line, "a {adjustment.kind.name} {rule}")
}

// An organization may match its own giving, since a workplace giving agent sends both checks.
fn Records.check_own_matches(self, directory: Directory) {
  claim succeeds == every record in @all { not is_own_match(@all, record, directory) }

  for record in @all {
    target = @matched_by(record) else continue
    if record.donor == @all[target].donor and directory.donors[record.donor].is_person {
      message = "a person can't match their own giving, so the donor should be the employer"
      fail problem(record.line, message)
    }
  }
}

// An employer's promise to match some money, and a separate match of the same money, are probably
// one match that was entered twice. A pledge and its payments are the same money.
fn Records.check_promised_matches(self) {
  claim succeeds == every promise in 0..@all.size {
    every other in 0..@all.size { not is_double_entry(@all, promise, other) }
  }

  var promises_on = Map<(DonorId, RecordId), RecordId>()
  var promises_under = Map<(DonorId, RecordId), RecordId>()
  for id: RecordId, record in @all {
    invariant every (donor, target), promise in promises_on {
      is_match_pledge(@all, Int(promise), donor) and @all[promise].link == target
    }

    invariant every (donor, origin), promise in promises_under {
      is_match_pledge(@all, Int(promise), donor)
        and link_place(@all, link_place(@all, Int(promise))) == Int(origin)
    }

    invariant every at in 0..Int(id) {
      if @all[at].kind is :match_pledge and @all[at].link is some(target) {
        promises_on.has((@all[at].donor, target))
          and promises_under.has((@all[at].donor, @all[target].link else target))
      }
    }

    if record.kind is :match_pledge and record.link is some(target) {
      promises_on[(record.donor, target)] = id
      promises_under[(record.donor, @origin(target))] = id
    }
  }

  for id: RecordId, record in @all {
    invariant every at in 0..Int(id) {
      if @all[at].kind is :match | :match_pledge
          and not pays_a_promise(@all, @all[at])
          and @all[at].link is some(target) {
        is_none_or(promises_on.get((@all[at].donor, target)), at)
          and is_none_or(promises_on.get((@all[at].donor, @all[target].link else target)), at)
          and is_none_or(promises_under.get((@all[at].donor, target)), at)
      }
    }

    target = @matched_by(record) else continue
    overlapping = [
      promises_on.get((record.donor, target)),
      promises_on.get((record.donor, @origin(target))),
      promises_under.get((record.donor, target)),
    ]

    for found in overlapping {
      if found is some(other) and other != id { fail @double_entry(record, @all[other]) }
    }
  }
}

// Making one match of the two mustn't put anonymous money on a named row.
fn Records.double_entry(self, record: Record, promise: Record) -> Problem {
  advice = if record.kind is :match {
    needs_mark = @follows_anonymous(record)
    "link this match to {promise.id}{if needs_mark { ", and mark it anonymous" } else { "" }}"
  } else {
    needs_mark = [record, promise].any(each => each.is_anonymous or @follows_anonymous(each))
    "merge the two{if needs_mark { ", and mark the result anonymous" } else { "" }}"
  }

  problem(record.line, "this employer already promised a match in {promise.id}, so {advice}")
}

fn Records.follows_anonymous(self, record: Record) -> Bool {
  @sources_of(record).any(source => @all[source].is_anonymous)
}

spec fn is_match_pledge(all: [Record], at: Int, donor: DonorId) -> Bool {
  0 <= at < all.size and all[at].kind is :match_pledge and all[at].donor == donor
}

spec fn is_none_or(found: RecordId?, at: Int) -> Bool {
  if found is some(id) { Int(id) == at } else { true }
}

// Those who share a row are recognized whatever the policy says of matches, and count as giving. So
// a household has to get a match of its own giving through the link alone.
fn Records.check_match_sharers(self, directory: Directory) {
  claim succeeds == every record in @all { not is_shared_with_employee(@all, record, directory) }

  for record in @all {
    if @employee_sharing(record, directory) is some(sharer) {
      who = directory.donors[sharer].id
      reason = "the link already recognizes their household as far as the policy allows"
      advice = "so remove the name, or put it on the giving itself"
      fail problem(record.line, "{who} can't share this match, since {reason}, {advice}")
    }
  }
}

// Returns the record's first sharer who is in a household whose giving it matches, if any.
fn Records.employee_sharing(self, record: Record, directory: Directory) -> DonorId? {
  claim if is_well_linked(@all, record) {
    (result is not none) == is_shared_with_employee(@all, record, directory)
  }

  if record.shared_with.is_empty() { return none }
  opener = if @promise_paid_by(record) is some(promise) { @all[promise] } else { record }
  if @matched_by(opener) is none { return none }

  givers = @sources_of(opener).flat_map(source => @all[source].credited())
  parties = Set.of(givers.map(giver => directory.donors[giver].party))
  record.shared_with.first_where(sharer => {
    party = directory.donors[sharer].party
    directory.parties[party].is_household and parties.has(party)
  })
}

fn Records.check_total(self) {
  var total: Money = 0
  for record in @all {
    if record.takes_back() { continue }
    total = total.checked_add(record.amount)
      else fail problem(record.line, "the amounts are too large to add up")
  }
}
