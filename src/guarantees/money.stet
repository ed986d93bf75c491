// The rules about money, from the rows that a user gives to the totals that are reported.
import ../appeal { Appeal }
import ../commitments { Commitment, cents_committed, cents_paid }
import ../linking { is_commitment_of }
import ../policy { Policy }
import ../progress { measure, sharing_raises_no_money }
import ../recognition { donor_credits }
import ../records { Record, Records }
import ../rows {
  cash_rows, cents_owed, cents_received, cents_taken_back, is_cash, is_promise, linked, openers,
  openers_in, opens, opens_in, pays_toward, pays_a_promise, link_place, total_owed, total_received,
}
import ./insertion {
  cash_is_kept, is_added, left_is_kept, links_are_kept, nothing_is_taken_yet, moved, sum_gains_one,
}

// No money is counted twice or lost.
pub proof fn totals_follow_the_rows(appeal: Appeal, records: Records) {
  require appeal.is_made_from(records.all)

  spec sums = measure(appeal.commitments, appeal.policy.toward_goal).total().totals
  claim sums.received.units == total_received(records.all, appeal.policy)
  claim sums.outstanding.units == total_owed(records.all, appeal.policy)

  commitments_follow_the_rows(appeal, records)
}

// The credit report's Paid and Owes columns add up to the same totals.
pub proof fn credit_adds_up(appeal: Appeal, records: Records) {
  require appeal.is_made_from(records.all)
  claim if donor_credits(
    appeal.commitments, appeal.policy.recognition, appeal.directory,
  ) returns lines {
    lines.sum(line => line.paid.units) == total_received(records.all, appeal.policy)
      and lines.sum(line => line.owed.units) == total_owed(records.all, appeal.policy)
  }

  commitments_follow_the_rows(appeal, records)
}

// One more row of cash toward a promise, anywhere in the file, raises the committed total only by
// what it pays beyond what's left of that promise. If that's another appeal's, it raises nothing.
pub proof fn a_payment_row_adds_only_its_excess(
  before: Appeal,
  after: Appeal,
  was: Records,
  now: Records,
  at: Size,
  promise: Size,
) {
  require before.is_made_from(was.all), after.is_made_from(now.all)
  require identical(before.policy, after.policy), is_added(was.all, now.all, at)
  require promise < was.all.size, pays_toward(now.all, now.all[at], moved(promise, at))

  spec policy = before.policy
  spec excess = max(now.all[at].amount.units - cents_owed(was.all, promise, policy), 0)
  claim measure(after.commitments, policy.toward_goal).total().totals.committed().units
    == measure(before.commitments, policy.toward_goal).total().totals.committed().units
      + if opens_in(was.all, promise, policy) { excess } else { 0 }

  commitments_follow_the_rows(before, was)
  commitments_follow_the_rows(after, now)
  nothing_is_taken_yet(was, now, at)
  a_payment_is_received(was, now, at, promise, policy)
  a_payment_is_no_longer_owed(was, now, at, promise, policy)

  // Both before and after, what's committed is the cash plus what's owed.
  sum_of_two(
    before.commitments,
    each => cents_committed(each),
    each => cents_paid(each),
    each => cents_committed(each) - cents_paid(each),
  )
  sum_of_two(
    after.commitments,
    each => cents_committed(each),
    each => cents_paid(each),
    each => cents_committed(each) - cents_paid(each),
  )
}

// Who is named on each row, and which rows are anonymous, makes no difference to any total.
pub proof fn shared_rows_raise_no_money(a: Appeal, b: Appeal, rows_a: Records, rows_b: Records) {
  require a.is_made_from(rows_a.all), b.is_made_from(rows_b.all)
  require identical(a.policy, b.policy), have_the_same_money(rows_a.all, rows_b.all)
  claim measure(a.commitments, a.policy.toward_goal).total()
    == measure(b.commitments, a.policy.toward_goal).total()

  the_same_rows_open(rows_a, rows_b, a.policy)
  prove every i, at in openers_in(rows_a.all, a.policy) {
    a.commitments[i].source == b.commitments[i].source
      and a.commitments[i].promised == b.commitments[i].promised
      and cents_paid(a.commitments[i]) == cents_paid(b.commitments[i])
  } by {
    the_same_commitment(a.commitments[i], b.commitments[i], rows_a, rows_b, at)
  }

  sharing_raises_no_money(a.commitments, b.commitments, a.policy.toward_goal)
}

spec fn have_the_same_money(a: [Record], b: [Record]) -> Bool {
  a.size == b.size and every i in 0..a.size { is_the_same_money(a[i], b[i]) }
}

spec fn is_the_same_money(a: Record, b: Record) -> Bool {
  a.date == b.date and a.kind == b.kind and a.amount == b.amount and a.link == b.link
}

proof fn the_same_rows_open(a: Records, b: Records, policy: Policy) {
  require have_the_same_money(a.all, b.all)
  claim openers_in(a.all, policy) == openers_in(b.all, policy)

  prove every at in 0..a.all.size {
    opens(a.all, at) == opens(b.all, at)
      and opens_in(a.all, at, policy) == opens_in(b.all, at, policy)
  }

  filter_same(range_list(0, a.all.size), at => opens(a.all, at), at => opens(b.all, at))
  filter_same(openers(a.all), at => opens_in(a.all, at, policy), at => opens_in(b.all, at, policy))
}

proof fn the_same_is_left(a: Records, b: Records) {
  require have_the_same_money(a.all, b.all)
  claim every at in 0..a.all.size { a.all[at].left == b.all[at].left }
}

proof fn the_same_commitment(x: Commitment, y: Commitment, a: Records, b: Records, at: Int) {
  require have_the_same_money(a.all, b.all),
    is_commitment_of(x, a.all, at),
    is_commitment_of(y, b.all, at)
  claim x.source == y.source and x.promised == y.promised and cents_paid(x) == cents_paid(y)

  the_same_is_left(a, b)
  prove cents_paid(x) == cash_rows(a.all, at).sum(row => row.left.units)
  prove cents_paid(y) == cash_rows(b.all, at).sum(row => row.left.units)
  prove every i in 0..a.all.size {
    pays_toward(a.all, a.all[i], at) == pays_toward(b.all, b.all[i], at)
  }

  prove a.all.sum(row => if pays_toward(a.all, row, at) { row.left.units } else { 0 })
    == b.all.sum(row => if pays_toward(b.all, row, at) { row.left.units } else { 0 })

  filter_sum(a.all, row => pays_toward(a.all, row, at), row => row.left.units)
  filter_sum(b.all, row => pays_toward(b.all, row, at), row => row.left.units)
}

proof fn a_payment_is_received(was: Records, now: Records, at: Int, promise: Int, policy: Policy) {
  require is_added(was.all, now.all, at)
  require 0 <= promise < was.all.size, pays_toward(now.all, now.all[at], moved(promise, at))
  claim total_received(now.all, policy)
    == total_received(was.all, policy)
      + if opens_in(was.all, promise, policy) { now.all[at].left.units } else { 0 }

  prove every i in 0..was.all.size {
    cents_received(was.all, was.all[i], policy)
      == cents_received(now.all, now.all[moved(i, at)], policy)
  } by {
    links_are_kept(was, now, at, i)
    left_is_kept(was, now, at, i)
  }

  sum_gains_one(
    was.all,
    now.all,
    at,
    row => cents_received(was.all, row, policy),
    row => cents_received(now.all, row, policy),
  )
  links_are_kept(was, now, at, promise)
}

proof fn a_payment_is_no_longer_owed(
  was: Records,
  now: Records,
  at: Int,
  promise: Int,
  policy: Policy,
) {
  require is_added(was.all, now.all, at)
  require 0 <= promise < was.all.size, pays_toward(now.all, now.all[at], moved(promise, at))
  claim total_owed(now.all, policy)
    == total_owed(was.all, policy)
      - min(now.all[at].left.units, cents_owed(was.all, promise, policy))

  spec places = range_list(0, was.all.size)
  prove every i in 0..was.all.size { now.all[moved(i, at)].left == was.all[i].left } by {
    left_is_kept(was, now, at, i)
  }

  prove every i in 0..was.all.size {
    cents_owed(now.all, moved(i, at), policy)
      == cents_owed(was.all, i, policy)
        - if i == promise { min(now.all[at].left.units, cents_owed(was.all, i, policy)) } else { 0 }
  } by {
    links_are_kept(was, now, at, i)
    cash_is_kept(was, now, at, i, row => row.left.units)
  }

  sum_gains_one(
    places,
    range_list(0, now.all.size),
    at,
    i => cents_owed(now.all, moved(i, at), policy),
    i => cents_owed(now.all, i, policy),
  )
}

pub proof fn commitments_follow_the_rows(appeal: Appeal, records: Records) {
  require appeal.is_made_from(records.all)

  spec all = records.all
  spec policy = appeal.policy
  claim appeal.commitments.sum(each => cents_paid(each)) == total_received(all, policy)
  claim appeal.commitments.sum(each => cents_committed(each) - cents_paid(each))
    == total_owed(all, policy)

  prove every at in 0..all.size {
    cash_rows(all, at).sum(row => cents_received(all, row, policy))
      == if opens_in(all, at, policy) { cash_rows(all, at).sum(row => row.left.units) } else { 0 }
  } by {
    cash_is_dated_together(records, at, policy)
  }

  prove every i, commitment in appeal.commitments {
    cents_paid(commitment) == cash_rows(all, openers_in(all, policy)[i]).sum(row => row.left.units)
  }

  sum_by_rows(
    appeal,
    all,
    each => cents_paid(each),
    at => cash_rows(all, at).sum(row => cents_received(all, row, policy)),
  )
  sum_by_rows(
    appeal,
    all,
    each => cents_committed(each) - cents_paid(each),
    at => cents_owed(all, at, policy),
  )
  cash_lands_once(records, row => cents_received(all, row, policy))
}

proof fn cash_is_dated_together(records: Records, at: Int, policy: Policy) {
  spec all = records.all
  claim cash_rows(all, at).sum(row => cents_received(all, row, policy))
    == if opens_in(all, at, policy) { cash_rows(all, at).sum(row => row.left.units) } else { 0 }

  prove every row in cash_rows(all, at) {
    cents_received(all, row, policy) == if opens_in(all, at, policy) { row.left.units } else { 0 }
  }
}

// A sum over the appeal's commitments is a sum over the rows that open them.
pub proof fn sum_by_rows(
  appeal: Appeal,
  all: [Record],
  f: fn(Commitment) -> Int,
  g: fn(Int) -> Int,
) {
  require appeal.is_made_from(all)
  require every i, at in openers_in(all, appeal.policy) { f(appeal.commitments[i]) == g(at) }
  require every at in 0..all.size { opens_in(all, at, appeal.policy) or g(at) == 0 }
  claim appeal.commitments.sum(f) == range_list(0, all.size).sum(g)

  prove appeal.commitments.sum(f) == openers_in(all, appeal.policy).sum(g)

  filter_sum(openers(all), at => opens_in(all, at, appeal.policy), g)
  filter_sum(range_list(0, all.size), at => opens(all, at), g)
}

// Each row of cash is in exactly one commitment. So however the rows are weighed, the commitments'
// cash weighs the same as the file's.
pub proof fn cash_lands_once(records: Records, weight: fn(Record) -> Int) {
  spec all = records.all
  claim range_list(0, all.size).sum(at => cash_rows(all, at).sum(weight))
    == all.sum(row => if is_cash(row) { weight(row) } else { 0 })

  spec places = range_list(0, all.size)
  payments_land_once(records, weight)

  prove every at in places {
    cash_rows(all, at).sum(weight)
      == all.sum(row => if pays_toward(all, row, at) { weight(row) } else { 0 })
        + (if opens(all, at) and not is_promise(all[at]) { weight(all[at]) } else { 0 })
  } by {
    filter_sum(all, row => pays_toward(all, row, at), weight)
    if not (opens(all, at) and is_promise(all[at])) {
      prove every row in all { not pays_toward(all, row, at) }
    }
  }

  // Cash that pays no promise is in the commitment that it opens.
  prove places.sum(at => if opens(all, at) and not is_promise(all[at]) {
    weight(all[at])
  } else {
    0
  }) == all.sum(row => if not pays_a_promise(all, row) and is_cash(row) { weight(row) } else { 0 })

  sum_of_two(
    all,
    row => if is_cash(row) { weight(row) } else { 0 },
    row => if pays_a_promise(all, row) { weight(row) } else { 0 },
    row => if not pays_a_promise(all, row) and is_cash(row) { weight(row) } else { 0 },
  )
}

proof fn payments_land_once(records: Records, weight: fn(Record) -> Int) {
  spec all = records.all
  spec places = range_list(0, all.size)
  claim places.sum(at => all.sum(row => if pays_toward(all, row, at) { weight(row) } else { 0 }))
    == all.sum(row => if pays_a_promise(all, row) { weight(row) } else { 0 })

  prove every row in all {
    places.sum(at => if pays_toward(all, row, at) { weight(row) } else { 0 })
      == if pays_a_promise(all, row) { weight(row) } else { 0 }
  } by {
    one_place(all, row, weight(row), all.size)
  }

  sum_by_rows_or_columns(
    places,
    all,
    (at, row) => if pays_toward(all, row, at) { weight(row) } else { 0 },
    at => all.sum(row => if pays_toward(all, row, at) { weight(row) } else { 0 }),
    row => if pays_a_promise(all, row) { weight(row) } else { 0 },
  )
}

proof fn sum_of_two<T: Exact>(items: [T], both: fn(T) -> Int, f: fn(T) -> Int, g: fn(T) -> Int) {
  require every item in items { both(item) == f(item) + g(item) }
  claim items.sum(both) == items.sum(f) + items.sum(g)
}

proof fn one_place(all: [Record], row: Record, weight: Int, count: Int) {
  claim range_list(0, count).sum(at => if pays_toward(all, row, at) { weight } else { 0 })
    == if pays_a_promise(all, row) and row.link is some(link) and Int(link) < count {
      weight
    } else {
      0
    }
}
