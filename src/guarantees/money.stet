// The rules about money, from the rows that a user gives to the totals that are reported.
import ../appeal { Appeal }
import ../commitments { Commitment, cents_committed, cents_paid }
import ../policy { Policy }
import ../progress { measure }
import ../records { Record, Records }
import ../rows {
  cash_rows, cents_owed, cents_received, is_promise, openers, openers_in, opens, opens_in,
  pays_toward, pays_a_promise, link_place, total_owed, total_received,
}

// No money is counted twice or lost.
pub proof fn totals_follow_the_rows(appeal: Appeal, records: Records) {
  require appeal.is_made_from(records.all)

  spec sums = measure(appeal.commitments, appeal.policy.toward_goal).total().totals
  claim sums.received.units == total_received(records.all, appeal.policy)
  claim sums.outstanding.units == total_owed(records.all, appeal.policy)

  commitments_follow_the_rows(appeal, records)
}

pub proof fn commitments_follow_the_rows(appeal: Appeal, records: Records) {
  require appeal.is_made_from(records.all)

  spec all = records.all
  spec policy = appeal.policy
  claim appeal.commitments.sum(each => cents_paid(each)) == total_received(all, policy)
  claim appeal.commitments.sum(each => cents_committed(each) - cents_paid(each))
    == total_owed(all, policy)

  prove every at in 0..all.size {
    cash_rows(all, at).sum(row => cents_received(all, row, policy))
      == if opens_in(all, at, policy) { cash_rows(all, at).sum(row => row.amount.units) } else { 0 }
  } by {
    cash_is_dated_together(records, at, policy)
  }

  prove every i, commitment in appeal.commitments {
    cents_paid(commitment)
      == cash_rows(all, openers_in(all, policy)[i]).sum(row => row.amount.units)
  }

  sum_by_rows(
    appeal,
    all,
    each => cents_paid(each),
    at => cash_rows(all, at).sum(row => cents_received(all, row, policy)),
  )
  sum_by_rows(
    appeal,
    all,
    each => cents_committed(each) - cents_paid(each),
    at => cents_owed(all, at, policy),
  )
  cash_lands_once(records, row => cents_received(all, row, policy))
}

proof fn cash_is_dated_together(records: Records, at: Int, policy: Policy) {
  spec all = records.all
  claim cash_rows(all, at).sum(row => cents_received(all, row, policy))
    == if opens_in(all, at, policy) { cash_rows(all, at).sum(row => row.amount.units) } else { 0 }

  prove every row in cash_rows(all, at) {
    cents_received(all, row, policy) == if opens_in(all, at, policy) { row.amount.units } else { 0 }
  }
}

// A sum over the appeal's commitments is a sum over the rows that open them.
pub proof fn sum_by_rows(
  appeal: Appeal,
  all: [Record],
  f: fn(Commitment) -> Int,
  g: fn(Int) -> Int,
) {
  require appeal.is_made_from(all)
  require every i, at in openers_in(all, appeal.policy) { f(appeal.commitments[i]) == g(at) }
  require every at in 0..all.size { opens_in(all, at, appeal.policy) or g(at) == 0 }
  claim appeal.commitments.sum(f) == range_list(0, all.size).sum(g)

  prove appeal.commitments.sum(f) == openers_in(all, appeal.policy).sum(g)

  filter_sum(openers(all), at => opens_in(all, at, appeal.policy), g)
  filter_sum(range_list(0, all.size), at => opens(all, at), g)
}

// Each row of cash is in exactly one commitment. So however the rows are weighed, the commitments'
// cash weighs the same as the file's.
pub proof fn cash_lands_once(records: Records, weight: fn(Record) -> Int) {
  spec all = records.all
  claim range_list(0, all.size).sum(at => cash_rows(all, at).sum(weight))
    == all.sum(row => if is_promise(row) { 0 } else { weight(row) })

  spec places = range_list(0, all.size)
  payments_land_once(records, weight)

  prove every at in places {
    cash_rows(all, at).sum(weight)
      == all.sum(row => if pays_toward(all, row, at) { weight(row) } else { 0 })
        + (if opens(all, at) and not is_promise(all[at]) { weight(all[at]) } else { 0 })
  } by {
    filter_sum(all, row => pays_toward(all, row, at), weight)
    if not (opens(all, at) and is_promise(all[at])) {
      prove every row in all { not pays_toward(all, row, at) }
    }
  }

  sum_of_two(
    places,
    at => cash_rows(all, at).sum(weight),
    at => all.sum(row => if pays_toward(all, row, at) { weight(row) } else { 0 }),
    at => if opens(all, at) and not is_promise(all[at]) { weight(all[at]) } else { 0 },
  )

  prove places.sum(at => if opens(all, at) and not is_promise(all[at]) {
    weight(all[at])
  } else {
    0
  })
    == all.sum(row => if not pays_a_promise(all, row) and not is_promise(row) {
      weight(row)
    } else {
      0
    })

  sum_of_two(
    all,
    row => if is_promise(row) { 0 } else { weight(row) },
    row => if pays_a_promise(all, row) { weight(row) } else { 0 },
    row => if not pays_a_promise(all, row) and not is_promise(row) { weight(row) } else { 0 },
  )
}

proof fn payments_land_once(records: Records, weight: fn(Record) -> Int) {
  spec all = records.all
  spec places = range_list(0, all.size)
  claim places.sum(at => all.sum(row => if pays_toward(all, row, at) { weight(row) } else { 0 }))
    == all.sum(row => if pays_a_promise(all, row) { weight(row) } else { 0 })

  prove every row in all {
    places.sum(at => if pays_toward(all, row, at) { weight(row) } else { 0 })
      == if pays_a_promise(all, row) { weight(row) } else { 0 }
  } by {
    one_place(all, row, weight(row), all.size)
  }

  sum_by_rows_or_columns(
    places,
    all,
    (at, row) => if pays_toward(all, row, at) { weight(row) } else { 0 },
    at => all.sum(row => if pays_toward(all, row, at) { weight(row) } else { 0 }),
    row => if pays_a_promise(all, row) { weight(row) } else { 0 },
  )
}

proof fn sum_of_two<T: Exact>(items: [T], both: fn(T) -> Int, f: fn(T) -> Int, g: fn(T) -> Int) {
  require every item in items { both(item) == f(item) + g(item) }
  claim items.sum(both) == items.sum(f) + items.sum(g)
}

proof fn one_place(all: [Record], row: Record, weight: Int, count: Int) {
  claim range_list(0, count).sum(at => if pays_toward(all, row, at) { weight } else { 0 })
    == if pays_a_promise(all, row) and row.link is some(link) and Int(link) < count {
      weight
    } else {
      0
    }
}
