// Takes refunds and write-offs from their records, and refuses any that don't fit.
part of records

// Takes each refund and write-off from what's left of the record that it links to, in file order.
fn take_back(edit all: List<Record>) {
  proved require every record in all {
    is_well_linked(all, record) and record.left == record.amount
  }

  claim if succeeds { has_taken_back(all, old all, all.size) }
  claim succeeds == fit_their_rows(old all, (old all).size)

  for at in 0..all.size {
    invariant has_taken_back(all, old all, at) and fit_their_rows(old all, at)

    if not all[at].takes_back() { continue }
    target = Int(all[at].link else panic("the links were checked"))
    check_adjustment(all[at], all[target])
    all[target].left -= all[at].amount
  }
}

// Whether `now` is `was`, less the refunds and write-offs among its first `done` records.
spec fn has_taken_back(now: [Record], was: [Record], done: Int) -> Bool {
  0 <= done <= was.size and now.size == was.size and every at in 0..was.size {
    identical(now[at], Record { ..was[at], left: now[at].left })
      and now[at].left.units == was[at].amount.units - cents_taken_back(was[..done], at)
  }
}

spec fn fit_their_rows(all: [Record], done: Int) -> Bool {
  0 <= done <= all.size
    and (every at in 0..done {
      not is_adjustment(all[at]) or can_adjust(all[at], linked(all, all[at]))
    })
    and every at in 0..all.size { cents_taken_back(all[..done], at) <= all[at].amount.units }
}

fn check_adjustment(adjustment: Record, target: Record) {
  claim succeeds == (can_adjust(adjustment, target) and adjustment.amount <= target.left)

  rule = if adjustment.donor != target.donor {
    "has to have the same donor as {target.id}"
  } else if adjustment.date < target.date {
    "can't be dated before {target.id}"
  } else if not adjustment.shared_with.is_empty() {
    "can't name sharers, since it takes those of {target.id}"
  } else if adjustment.is_anonymous {
    "can't be marked anonymous, since it takes that from {target.id}"
  } else if adjustment.amount > target.left {
    "can't be more than the {target.left} that's left of {target.id}"
  } else {
    return
  }

  fail problem(adjustment.line, "a {adjustment.kind.name} {rule}")
}
