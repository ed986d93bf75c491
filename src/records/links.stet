// What each kind of record may link to, and where its links lead.
part of records

// `beyond` is the kind of record that the target itself links to. A match is never matched, and
// nothing links to a refund or a write-off, so links can't run in a circle.
table may_link(kind: Kind, target: Kind?, beyond: Kind?) -> Bool {
  :gift or :pledge        | none                                 | _             => true
  :payment                | some(:pledge)                        | _             => true
  :payment or :match      | some(:match_pledge)                  | _             => true
  :match or :match_pledge | some(:gift) or some(:pledge)         | _             => true
  :match or :match_pledge | some(:payment)                       | some(:pledge) => true
  :refund                 | some(:gift) or some(:payment)        | _             => true
  :refund                 | some(:match)                         | _             => true
  :write_off              | some(:pledge) or some(:match_pledge) | _             => true
  _                       | _                                    | _             => false
}

fn check_links(all: [Record]) {
  claim succeeds == every record in all { is_well_linked(all, record) }

  for record in all {
    target = record.link.map(link => all[Int(link)].kind)
    beyond = if record.link is some(link) {
      all[Int(link)].link.map(next => all[Int(next)].kind)
    } else {
      none
    }

    if not may_link(record.kind, target, beyond) {
      fail problem(record.line, record.kind.link_rule)
    }
  }
}

// Returns the promise that this record pays toward, if any.
pub fn Records.promise_paid_by(self, record: Record) -> RecordId? {
  link = try record.link
  pays_a_match = record.kind is :match and @all[link].kind is :match_pledge
  if record.kind is :payment or pays_a_match { link } else { none }
}

// Returns the giving that this record begins a match of, if any.
pub fn Records.matched_by(self, record: Record) -> RecordId? {
  if not record.takes_back() and @promise_paid_by(record) is none { record.link } else { none }
}

// Returns the record that this one links to, the one that that links to, and so on.
pub fn Records.sources_of(self, record: Record) -> List<RecordId> {
  claim if is_well_linked(@all, record) and not is_adjustment(record) {
    is_chain(@all, record, result)
  }

  link = record.link else return []
  [link] + @sources_of(@all[link])
}

spec fn is_chain(all: [Record], record: Record, ids: [RecordId]) -> Bool {
  ids.size <= 3
    and ids.get(0) == record.link
    and ids.get(1) == (if ids.size > 0 { linked(all, record).link } else { none })
    and ids.get(2) == (if ids.size > 1 { linked(all, linked(all, record)).link } else { none })
}

// Returns the pledge or gift that a record's links lead back to, which may be itself.
pub fn Records.origin(self, id: RecordId) -> RecordId {
  claim if not is_adjustment(@all[id]) {
    Int(result) == link_place(@all, link_place(@all, link_place(@all, Int(id))))
  }

  @sources_of(@all[id]).last() else id
}
