// What the rows of gifts.csv mean, in the words that claims use. Nothing here runs, and the program
// calls none of it, so a slip in the code can't change what's claimed.
import time
import ./directory { Directory, DonorId, PartyId }
import ./policy { Policy }
import ./records { Record }

// The row that this one links to, or itself if it has no link.
pub spec fn linked(all: [Record], row: Record) -> Record {
  if row.link is some(link) and Int(link) < all.size { all[Int(link)] } else { row }
}

pub spec fn is_well_linked(all: [Record], row: Record) -> Bool {
  link = row.link else return row.kind is :gift | :pledge
  target = linked(all, row)
  is_matchable = target.kind is :gift | :pledge
    or (target.kind is :payment and linked(all, target).kind is :pledge)

  Int(link) < all.size and match row.kind {
    :gift | :pledge => false
    :payment => target.kind is :pledge | :match_pledge
    :match_pledge => is_matchable
    :match => is_matchable or target.kind is :match_pledge
    :refund => target.kind is :gift | :payment | :match
    :write_off => target.kind is :pledge | :match_pledge
  }
}

pub spec fn is_adjustment(row: Record) -> Bool { row.kind is :refund | :write_off }

// Whether a refund or a write-off agrees with the row that it links to, apart from its amount.
pub spec fn can_adjust(adjustment: Record, target: Record) -> Bool {
  adjustment.donor == target.donor
    and target.date <= adjustment.date
    and adjustment.shared_with.size == 0
    and not adjustment.is_anonymous
}

pub spec fn takes_from(row: Record, at: Int) -> Bool {
  is_adjustment(row) and row.link is some(link) and Int(link) == at
}

// Records claims that the `left` of the row at `at` is its amount less this.
pub spec fn cents_taken_back(all: [Record], at: Int) -> Int {
  all.sum(row => if takes_from(row, at) { row.amount.units } else { 0 })
}

// The gift or pledge that began a row of giving. The longest chain has three links: from a match to
// its promise, to the payment that it matches, and to that payment's pledge.
pub spec fn first_act(all: [Record], row: Record) -> Record {
  claim if is_well_linked(all, row) and every other in all { is_well_linked(all, other) } {
    is_adjustment(row) or result.kind is :gift | :pledge
  }

  linked(all, linked(all, linked(all, row)))
}

pub spec fn is_promise(row: Record) -> Bool { row.kind is :pledge | :match_pledge }

pub spec fn is_cash(row: Record) -> Bool { row.kind is :gift | :payment | :match }

// Whether it's a row of giving that hasn't been taken back in full.
pub spec fn stands(row: Record) -> Bool { not is_adjustment(row) and row.left > 0 }

pub spec fn pays_a_promise(all: [Record], row: Record) -> Bool {
  row.kind is :payment or (row.kind is :match and linked(all, row).kind is :match_pledge)
}

// The same as `linked`, by position.
pub spec fn link_place(all: [Record], at: Int) -> Int {
  if 0 <= at < all.size and all[at].link is some(link) { Int(link) } else { at }
}

// Whether the row at `promise` is an employer's promise to match some money, and the row at `other`
// is another match of that money by that employer. A pledge and its payments are the same money.
pub spec fn is_double_entry(all: [Record], promise: Int, other: Int) -> Bool {
  a = link_place(all, promise)
  b = link_place(all, other)

  0 <= promise < all.size
    and 0 <= other < all.size
    and promise != other
    and all[promise].kind is :match_pledge
    and all[other].kind is :match | :match_pledge
    and not pays_a_promise(all, all[other])
    and all[promise].donor == all[other].donor
    and (a == b or link_place(all, a) == b or a == link_place(all, b))
}

// Whether the row is a person's match, or promise to match, of a row that they gave themselves.
pub spec fn is_own_match(all: [Record], row: Record, directory: Directory) -> Bool {
  row.kind is :match | :match_pledge
    and linked(all, row).kind is :gift | :pledge | :payment
    and linked(all, row).donor == row.donor
    and directory.donors.get(Int(row.donor)) is some(donor)
    and donor.is_person
}

// Whether the row is a match, a promised match or cash toward one, and the party is a household
// that's named on the matched row or on that row's pledge, whatever is left of them.
pub spec fn is_match_for(all: [Record], row: Record, directory: Directory, party: PartyId) -> Bool {
  opener = if pays_a_promise(all, row) { linked(all, row) } else { row }
  matched = linked(all, opener)

  opener.kind is :match | :match_pledge
    and is_household(directory, party)
    and (has_member(named_on(matched), directory, party)
      or has_member(named_on(linked(all, matched)), directory, party))
}

// Whether the row is shared with a member of a household whose giving it matches.
pub spec fn is_shared_with_employee(all: [Record], row: Record, directory: Directory) -> Bool {
  row.shared_with.any(sharer => {
    directory.donors.get(Int(sharer)) is some(donor)
      and is_match_for(all, row, directory, donor.party)
  })
}

// Whether the row is anonymous, or its links lead to one that is.
pub spec fn is_hidden(all: [Record], row: Record) -> Bool {
  row.is_anonymous
    or linked(all, row).is_anonymous
    or linked(all, linked(all, row)).is_anonymous
    or first_act(all, row).is_anonymous
}

// Whether the row is anonymous giving, or takes back some anonymous giving.
pub spec fn is_private(all: [Record], row: Record) -> Bool {
  is_hidden(all, if is_adjustment(row) { linked(all, row) } else { row })
}

pub spec fn named_on(row: Record) -> [DonorId] { [row.donor] + row.shared_with }

// Those who are named on the giving that a match is a match of, unless the matched row was taken
// back in full.
pub spec fn named_on_matched(all: [Record], row: Record) -> [DonorId] {
  target = linked(all, row)
  if row.link is none or not stands(target) { return [] }
  named_on(target) + if target.link is none { [] } else { named_on(linked(all, target)) }
}

pub spec fn pays_toward(all: [Record], row: Record, promise: Int) -> Bool {
  pays_a_promise(all, row) and row.link is some(link) and Int(link) == promise
}

// Every row opens a commitment, unless it pays toward another's or takes something back.
pub spec fn opens(all: [Record], at: Int) -> Bool {
  0 <= at < all.size and not pays_a_promise(all, all[at]) and not is_adjustment(all[at])
}

pub spec fn openers(all: [Record]) -> [Int] { range_list(0, all.size).filter(at => opens(all, at)) }

// The rows of cash in the commitment that the row at `at` opens.
pub spec fn cash_rows(all: [Record], at: Int) -> [Record] {
  if not opens(all, at) { return [] }
  if is_promise(all[at]) { all.filter(row => pays_toward(all, row, at)) } else { [all[at]] }
}

// What's left of the row at `at`, or for a promise, of the cash toward it if that's more.
pub spec fn cents_worth(all: [Record], at: Int) -> Int {
  if at < 0 or at >= all.size { return 0 }
  max(all[at].left.units, cash_rows(all, at).sum(row => row.left.units))
}

pub spec fn is_in_appeal(all: [Record], row: Record, policy: Policy) -> Bool {
  policy.starts <= first_act(all, row).date <= policy.ends
}

pub spec fn opens_in(all: [Record], at: Int, policy: Policy) -> Bool {
  opens(all, at) and is_in_appeal(all, all[at], policy)
}

pub spec fn openers_in(all: [Record], policy: Policy) -> [Int] {
  openers(all).filter(at => opens_in(all, at, policy))
}

pub spec fn openers_outside(all: [Record], policy: Policy) -> [Int] {
  openers(all).filter(at => not opens_in(all, at, policy))
}

// What's left of the row, if it's cash that belongs to the appeal.
pub spec fn cents_received(all: [Record], row: Record, policy: Policy) -> Int {
  if is_cash(row) and is_in_appeal(all, row, policy) { row.left.units } else { 0 }
}

// What's still owed on the row at `at`, if it's a promise that belongs to the appeal.
pub spec fn cents_owed(all: [Record], at: Int, policy: Policy) -> Int {
  if not (opens_in(all, at, policy) and is_promise(all[at])) { return 0 }
  max(all[at].left.units - cash_rows(all, at).sum(row => row.left.units), 0)
}

pub spec fn total_received(all: [Record], policy: Policy) -> Int {
  all.sum(row => cents_received(all, row, policy))
}

pub spec fn total_owed(all: [Record], policy: Policy) -> Int {
  range_list(0, all.size).sum(at => cents_owed(all, at, policy))
}

pub spec fn has_member(donors: [DonorId], directory: Directory, party: PartyId) -> Bool {
  donors.any(
    donor => Int(donor) < directory.donors.size and directory.donors[Int(donor)].party == party
  )
}

pub spec fn is_household(directory: Directory, party: PartyId) -> Bool {
  directory.parties.get(Int(party)) is some(details) and details.is_household
}

// The staff see all the giving, and the public sees only what isn't anonymous.
pub spec type Audience = staff | public

// What a party is recognized for, of the commitment that the row at `at` opens. It only matters
// whether a member is named, and not how many are.
pub spec fn cents_recognized(
  all: [Record],
  at: Int,
  policy: Policy,
  directory: Directory,
  party: PartyId,
  audience: Audience,
) -> Int {
  if not opens_in(all, at, policy) or (audience is :public and is_hidden(all, all[at])) { return 0 }
  row = all[at]
  shares_all = has_member(named_on(row), directory, party)
    or (has_member(named_on_matched(all, row), directory, party)
      and policy.recognition.matches is not :excluded)
  counts_promise = (row.kind is :pledge and policy.recognition.pledges is :promised)
    or (row.kind is :match_pledge and policy.recognition.matches is :promised)

  cash = cash_rows(all, at).sum(each => cents_shared(each, shares_all, directory, party, audience))
  if shares_all and counts_promise { max(row.left.units, cash) } else { cash }
}

pub spec fn cents_shared(
  cash: Record,
  shares_all: Bool,
  directory: Directory,
  party: PartyId,
  audience: Audience,
) -> Int {
  is_seen = audience is :staff or not cash.is_anonymous
  if is_seen and (shares_all or has_member(named_on(cash), directory, party)) {
    cash.left.units
  } else {
    0
  }
}

pub spec fn total_recognized(
  all: [Record],
  policy: Policy,
  directory: Directory,
  party: PartyId,
  audience: Audience,
) -> Int {
  range_list(0, all.size).sum(at => cents_recognized(all, at, policy, directory, party, audience))
}

// `earlier` is before the appeal, and no further back than its date, if it has one.
pub spec type Period = during | earlier(time.Date?)

pub spec fn is_in_period(date: time.Date, period: Period, policy: Policy) -> Bool {
  match period {
    :during => policy.starts <= date <= policy.ends
    :earlier(since) => date < policy.starts and not (since is some(first) and date < first)
  }
}

// Whether the row is giving by one of the party's members in that period. A payment is giving by
// those who are named on its promise too, but a match isn't giving by the employee. A row is
// dated by the gift or pledge that its links lead to, and cash by the day that it arrived as well.
pub spec fn is_giving(
  all: [Record],
  row: Record,
  policy: Policy,
  directory: Directory,
  party: PartyId,
  period: Period,
) -> Bool {
  is_theirs = has_member(named_on(row), directory, party)
    or (pays_a_promise(all, row) and has_member(named_on(linked(all, row)), directory, party))
  is_then = is_in_period(first_act(all, row).date, period, policy)
    or (not is_promise(row) and is_in_period(row.date, period, policy))

  stands(row) and is_theirs and is_then
}

// The same, of the giving that the audience sees.
pub spec fn is_seen_giving(
  all: [Record],
  row: Record,
  policy: Policy,
  directory: Directory,
  party: PartyId,
  period: Period,
  audience: Audience,
) -> Bool {
  (audience is :staff or not is_hidden(all, row))
    and is_giving(all, row, policy, directory, party, period)
}

pub spec fn has_seen_giving(
  all: [Record],
  policy: Policy,
  directory: Directory,
  party: PartyId,
  period: Period,
  audience: Audience,
) -> Bool {
  all.any(row => is_seen_giving(all, row, policy, directory, party, period, audience))
}

// For the staff, this is the Renewed list. For the public, it's a star on the roll.
pub spec fn is_renewed(
  all: [Record],
  policy: Policy,
  directory: Directory,
  party: PartyId,
  audience: Audience,
) -> Bool {
  is_household(directory, party)
    and has_seen_giving(all, policy, directory, party, :during, audience)
    and has_seen_giving(all, policy, directory, party, :earlier(none), audience)
}
