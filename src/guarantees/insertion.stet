// What it means to add one row to the file, anywhere, and what that leaves as it was.
import ../records { Record, Records }
import ../rows {
  cash_rows, cents_taken_back, first_act, is_adjustment, is_hidden, is_promise, link_place, linked,
  named_on_matched, opens, pays_a_promise, pays_toward, takes_from,
}

// Where the row at `place` is, once another has been added at `at`.
pub spec fn moved(place: Int, at: Int) -> Int {
  if place < at { place } else { place + 1 }
}

// `after` has a new row at `at`. The others read as they did, and link to the same rows.
pub spec fn is_added(before: [Record], after: [Record], at: Int) -> Bool {
  0 <= at <= before.size
    and after.size == before.size + 1
    and every place in 0..before.size { is_kept(before[place], after[moved(place, at)], at) }
}

pub spec fn is_kept(was: Record, now: Record, at: Int) -> Bool {
  reads_the_same(was, now)
    and if was.link is some(link) {
      now.link is some(new_link) and Int(new_link) == moved(Int(link), at)
    } else {
      now.link is none
    }
}

pub spec fn reads_the_same(a: Record, b: Record) -> Bool {
  a.date == b.date
    and a.kind == b.kind
    and a.donor == b.donor
    and a.amount == b.amount
    and a.shared_with == b.shared_with
    and a.is_anonymous == b.is_anonymous
}

// A row has what it had left, less the new row if that takes from it.
pub proof fn left_is_kept(before: Records, after: Records, at: Int, place: Int) {
  require is_added(before.all, after.all, at), 0 <= place < before.all.size
  claim after.all[moved(place, at)].left.units
    == before.all[place].left.units
      - if takes_from(after.all[at], moved(place, at)) { after.all[at].amount.units } else { 0 }

  sum_gains_one(
    before.all,
    after.all,
    at,
    row => if takes_from(row, place) { row.amount.units } else { 0 },
    row => if takes_from(row, moved(place, at)) { row.amount.units } else { 0 },
  )
}

// No row links to the new one, so all of it is left.
pub proof fn nothing_is_taken_yet(before: Records, after: Records, at: Int) {
  require is_added(before.all, after.all, at)
  claim after.all[at].left.units == after.all[at].amount.units

  prove every i in 0..after.all.size { not takes_from(after.all[i], at) } by {
    if i != at {
      prove is_kept(before.all[if i < at { i } else { i - 1 }], after.all[i], at)
    }
  }
}

pub proof fn links_are_kept(before: Records, after: Records, at: Int, place: Int) {
  require is_added(before.all, after.all, at), 0 <= place < before.all.size

  spec was = before.all[place]
  spec now = after.all[moved(place, at)]
  claim first_act(before.all, was).date == first_act(after.all, now).date
  claim pays_a_promise(before.all, was) == pays_a_promise(after.all, now)
  claim is_hidden(before.all, was) == is_hidden(after.all, now)
  claim named_on_matched(before.all, was) == named_on_matched(after.all, now)
    or (takes_from(after.all[at], link_place(after.all, moved(place, at)))
      and named_on_matched(after.all, now).size == 0)

  left_is_kept(before, after, at, link_place(before.all, place))
  prove is_kept(linked(before.all, was), linked(after.all, now), at)

  // The rest of the chain is kept too, one link at a time.
  prove is_kept(
    linked(before.all, linked(before.all, was)),
    linked(after.all, linked(after.all, now)),
    at,
  )
  prove is_kept(first_act(before.all, was), first_act(after.all, now), at)
}

// A commitment has the cash that it had, and the new row if that pays toward it.
pub proof fn cash_is_kept(
  before: Records,
  after: Records,
  at: Int,
  place: Int,
  weight: fn(Record) -> Int,
) {
  require is_added(before.all, after.all, at), 0 <= place < before.all.size
  require every i in 0..before.all.size {
    if i == place or pays_toward(before.all, before.all[i], place) {
      weight(before.all[i]) == weight(after.all[moved(i, at)])
    }
  }

  claim cash_rows(after.all, moved(place, at)).sum(weight)
    == cash_rows(before.all, place).sum(weight)
      + if pays_toward(after.all, after.all[at], moved(place, at)) {
        weight(after.all[at])
      } else {
        0
      }

  links_are_kept(before, after, at, place)
  prove every i in 0..before.all.size {
    pays_toward(before.all, before.all[i], place)
      == pays_toward(after.all, after.all[moved(i, at)], moved(place, at))
  } by {
    links_are_kept(before, after, at, i)
  }

  sum_gains_one(
    before.all,
    after.all,
    at,
    row => if pays_toward(before.all, row, place) { weight(row) } else { 0 },
    row => if pays_toward(after.all, row, moved(place, at)) { weight(row) } else { 0 },
  )
  filter_sum(before.all, row => pays_toward(before.all, row, place), weight)
  filter_sum(after.all, row => pays_toward(after.all, row, moved(place, at)), weight)
  prove if pays_toward(after.all, after.all[at], moved(place, at)) {
    opens(after.all, moved(place, at)) and is_promise(after.all[moved(place, at)])
  }
}

// A refund or a write-off adds no row of cash. So if no row weighs more, no commitment does.
pub proof fn cash_never_grows(
  before: Records,
  after: Records,
  at: Int,
  place: Int,
  f: fn(Record) -> Int,
  g: fn(Record) -> Int,
) {
  require is_added(before.all, after.all, at),
    is_adjustment(after.all[at]),
    0 <= place < before.all.size
  require every i in 0..before.all.size { g(after.all[moved(i, at)]) <= f(before.all[i]) }
  claim cash_rows(after.all, moved(place, at)).sum(g) <= cash_rows(before.all, place).sum(f)

  links_are_kept(before, after, at, place)
  prove every i in 0..before.all.size {
    pays_toward(before.all, before.all[i], place)
      == pays_toward(after.all, after.all[moved(i, at)], moved(place, at))
  } by {
    links_are_kept(before, after, at, i)
  }

  sum_never_grows(
    before.all,
    after.all,
    at,
    row => if pays_toward(before.all, row, place) { f(row) } else { 0 },
    row => if pays_toward(after.all, row, moved(place, at)) { g(row) } else { 0 },
  )
  filter_sum(before.all, row => pays_toward(before.all, row, place), f)
  filter_sum(after.all, row => pays_toward(after.all, row, moved(place, at)), g)
}

pub proof fn sum_gains_one<T: Exact>(
  before: [T],
  after: [T],
  at: Int,
  f: fn(T) -> Int,
  g: fn(T) -> Int,
) {
  require 0 <= at <= before.size, after.size == before.size + 1
  require every i in 0..before.size { f(before[i]) == g(after[moved(i, at)]) }
  claim after.sum(g) == before.sum(f) + g(after[at])

  prove after.without(at).sum(g) == before.sum(f)
}

pub proof fn sum_never_grows<T: Exact>(
  before: [T],
  after: [T],
  at: Int,
  f: fn(T) -> Int,
  g: fn(T) -> Int,
) {
  require 0 <= at <= before.size, after.size == before.size + 1, g(after[at]) == 0
  require every i in 0..before.size { g(after[moved(i, at)]) <= f(before[i]) }
  claim after.sum(g) <= before.sum(f)

  prove every i in 0..before.size { g(after.without(at)[i]) <= f(before[i]) }
  prove after.without(at).sum(g) <= before.sum(f)
}
