// Compares the program with a slow model, on generated records. The model works on the rows as
// they're written, in cents, and uses none of the program's code.
import ./appeal { Appeal, Files }
import ./households
import ./policy { Counting }
import ./progress
import ./recognition
import ./roll

table Who | title: Str    | is_person: Bool {
  ann     | "Ann Zell"    | true
  bo      | "bo Yates"    | true
  cy      | "Ćy Dunn"     | true
  fund    | "Family Fund" | false
  acme    | "Acme"        | false
}

table Home | title: Str {
  lee      | "The Lees"
  ito      | "Dai and Emi Ito"
}

table When  | date: Str    | is_in_appeal: Bool {
  long_ago  | "2023-12-31" | false
  last_year | "2025-12-31" | false
  first_day | "2026-01-01" | true
  midyear   | "2026-06-15" | true
  last_day  | "2026-12-31" | true
  next_year | "2027-01-01" | false
}

table Sum | cents: Int | text: Str {
  cent    | 1          | "0.01"
  small   | 9_999      | "99.99"
  medium  | 50_000     | "500"
  large   | 100_000    | "1000"
}

type Kind = gift | pledge | payment | match_pledge | match
type Sharers = List<Who> where it.size <= 3
data Row { kind: Kind, when: When, donor: Who, sum: Sum, sharers: Sharers, is_anonymous: Bool }

// `chain` has this row and then each row that its links lead to. `ids` has their ids.
data Linked { row: Row, chain: List<Row>, ids: List<Int> }

// `choice` picks one of the earlier rows that this one may link to. The file is in order of
// `place`.
data Draw { row: Row, choice: u8, place: u8 }
type Draws = List<Draw> where it.size <= 14

// `homes` has each donor's household, so any of them may be in one, even an employer.
data Sample { draws: Draws, homes: [Home?; 5], toward_goal: Counting, recognition: Counting }

data Party { id: Text, title: Text, members: List<Who>, is_household: Bool }

fn Sample.parties(self) -> List<Party> {
  together = Home.all.map(home => {
    members = Who.all.filter(who => @homes[Int(who)] == home)
    Party { id: home.name, title: home.title, members, is_household: true }
  })

  together + Who.all.filter(who => @homes[Int(who)] is none).map(who => {
    Party { id: who.name, title: who.title, members: [who], is_household: who.is_person }
  })
}

// A row that has nothing to link to becomes a pledge.
fn link_up(draws: [Draw]) -> List<Linked> {
  var all = List<Linked>()
  for id, draw in draws {
    targets = all.filter(target => can_link(all, draw.row, target))
    if targets.is_empty() {
      row = Row { ..draw.row, kind: if draw.row.kind is :gift { :gift } else { :pledge } }
      all.push(Linked { row, chain: [row], ids: [id] })
    } else {
      target = targets[Int(draw.choice) % targets.size]
      all.push(Linked { row: draw.row, chain: [draw.row] + target.chain, ids: [id] + target.ids })
    }
  }

  all
}

fn can_link(all: [Linked], row: Row, target: Linked) -> Bool {
  if row.kind is :gift | :pledge { return false }
  if target.row.kind is :match_pledge { return row.kind is :payment | :match }
  if row.kind is :payment { return target.row.kind is :pledge }

  // The program refuses a promised match beside another match of the same money.
  not target.is_match() and not all.any(other => {
    other.is_match()
      and not other.pays_a_promise()
      and other.row.donor == row.donor
      and (other.row.kind is :match_pledge or row.kind is :match_pledge)
      and (target.ids.has(other.ids[1]) or other.ids.has(target.ids[0]))
  })
}

fn Linked.is_match(self) -> Bool { @chain.any(row => row.kind is :match | :match_pledge) }
fn Linked.is_promise(self) -> Bool { @row.kind is :pledge | :match_pledge }
fn Linked.is_in_appeal(self) -> Bool { @chain[@chain.size - 1].when.is_in_appeal }

fn Linked.pays_a_promise(self) -> Bool {
  @row.kind is :payment or (@row.kind is :match and @chain[1].kind is :match_pledge)
}

// The rows of the chain, without the giving that a match is a match of.
fn Linked.own_rows(self) -> [Row] {
  @chain[..if @pays_a_promise() { 2 } else { 1 }]
}

fn names(rows: [Row], group: [Who]) -> Bool {
  rows.any(row => group.has(row.donor) or row.sharers.any(sharer => group.has(sharer)))
}

fn cash(linked: Linked) -> Int {
  if linked.is_promise() { 0 } else { linked.row.sum.cents }
}

fn owed(all: [Linked], linked: Linked) -> Int {
  if not linked.is_promise() { return 0 }
  payments = all.filter(other => other.pays_a_promise() and other.ids[1] == linked.ids[0])
  max(linked.row.sum.cents - payments.sum(cash), 0)
}

fn owed_if_counted(all: [Linked], linked: Linked, counting: Counting) -> Int {
  basis = if linked.is_match() { counting.matches.name } else { counting.pledges.name }
  if basis == "promised" { owed(all, linked) } else { 0 }
}

fn recognized(all: [Linked], group: [Who], counting: Counting) -> Int {
  all.sum(linked => {
    rows = if counting.matches is :excluded { linked.own_rows() } else { linked.chain[..] }
    is_due = linked.is_in_appeal() and names(rows, group)
    if is_due { cash(linked) + owed_if_counted(all, linked, counting) } else { 0 }
  })
}

fn tier(cents: Int) -> Text? {
  if cents >= 100_000 { "Patrons" } else if cents >= 10_000 { "Friends" } else { none }
}

fn status(all: [Linked], members: [Who]) -> Text? {
  theirs = all.filter(linked => names(linked.own_rows(), members))

  // A match is dated by the giving that it follows, and its cash by the day that it arrived too.
  dates = theirs.filter(linked => not linked.is_in_appeal()).flat_map(linked => {
    var found = List<When>()
    if not linked.pays_a_promise() { found.push(linked.chain[linked.chain.size - 1].when) }
    if not linked.is_promise() { found.push(linked.row.when) }
    found
  })

  if theirs.any(linked => linked.is_in_appeal()) or dates.any(when => when.is_in_appeal) {
    if dates.has(:long_ago) or dates.has(:last_year) { "renewed" } else { "new" }
  } else {
    if dates.has(:last_year) { "lapsed" } else { none }
  }
}

fn Sample.files(self, rows: [Linked]) -> Files {
  var households = "id,name\n"
  for home in Home.all { households.add("{home.name},{home.title}\n") }

  var donors = "id,name,kind,household\n"
  for who in Who.all {
    kind = if who.is_person { "person" } else { "organization" }
    donors.add("{who.name},{who.title},{kind},{@homes[Int(who)]?.name else ""}\n")
  }

  var gifts = "id,date,kind,donor,amount,link,shared_with,anonymous\n"
  for linked in @in_file_order(rows) { gifts.add("{linked.line()}\n") }

  Files { policy: @policy_json(), households, donors, gifts }
}

fn Sample.in_file_order(self, rows: [Linked]) -> List<Linked> {
  rows.sorted_by(linked => @draws[linked.ids[0]].place)
}

fn Linked.line(self) -> Text {
  link = if @ids.size > 1 { "{@ids[1]}" } else { "" }
  sharers = @row.sharers.map(sharer => sharer.name).join(";")
  anonymous = if @row.is_anonymous { "yes" } else { "" }
  "{@ids[0]},{@row.when.date},{@row.kind.name},{@row.donor.name},{@row.sum.text},{link},{sharers},{anonymous}"
}

fn Sample.policy_json(self) -> Text {
  """
    \{
      "name": "Fund",
      "starts": "2026-01-01",
      "ends": "2026-12-31",
      "lapsed_since": "2024-01-01",
      "goal": 1000,
      "toward_goal": {counting_json(@toward_goal)},
      "recognition": {counting_json(@recognition)},
      "tiers": [\{"name": "Friends", "minimum": 100}, \{"name": "Patrons", "minimum": 1000}]
    }
    """
}

fn counting_json(counting: Counting) -> Text {
  "\{\"pledges\": \"{counting.pledges.name}\", \"matches\": \"{counting.matches.name}\"}"
}

fn Sample.read_by_program(self, rows: [Linked]) -> Appeal { appeal.read(@files(rows)) }

test "the totals match the model" (sample: Sample) {
  all = link_up(sample.draws)
  counting = sample.toward_goal
  measured = progress.measure(sample.read_by_program(all).commitments, counting)
  for (line, is_match) in [(measured.donors, false), (measured.matches, true)] {
    rows = all.filter(linked => linked.is_in_appeal() and linked.is_match() == is_match)
    counted = rows.sum(linked => cash(linked) + owed_if_counted(all, linked, counting))
    expect line.totals.received.units == rows.sum(cash)
    expect line.totals.outstanding.units == rows.sum(linked => owed(all, linked))
    expect line.toward_goal.units
      == if is_match and counting.matches is :excluded { 0 } else { counted }
  }
}

test "each donor's credit matches the model" (sample: Sample) {
  all = link_up(sample.draws)
  actual = sample.read_by_program(all)
  lines = recognition.donor_credits(actual.commitments, sample.recognition, actual.directory)
  expected = Who.all.map(who => {
    own = all.filter(linked => linked.is_in_appeal() and linked.row.donor == who)
    (
      Int(who),
      own.sum(cash),
      own.sum(linked => owed(all, linked)),
      recognized(all, [who], sample.recognition),
    )
  })

  expect lines.map(
    line => (Int(line.donor), line.paid.units, line.owed.units, line.recognition.units)
  ) == expected.filter(line => line.1 + line.2 + line.3 > 0)
}

test "the households match the model" (sample: Sample) {
  all = link_up(sample.draws)
  actual = sample.read_by_program(all)
  found = households.standings(actual).map(each => {
    "{actual.directory.parties[each.party].id} {each.status.name} {each.recognition.units}"
  })

  expect found == sample.parties().filter(party => party.is_household).filter_map(party => {
    cents = recognized(all, party.members, sample.recognition)
    "{party.id} {try status(all, party.members)} {cents}"
  })
}

test "the roll matches the model" (sample: Sample) {
  all = link_up(sample.draws)
  public = all.filter(linked => not linked.chain.any(row => row.is_anonymous))
  var named = List<Text>(), anonymous = List<Text>()
  for party in sample.parties() {
    in_public = recognized(public, party.members, sample.recognition)
    if tier(in_public) is some(name) { named.push("{party.id} {name}") }
    if tier(recognized(all, party.members, sample.recognition) - in_public) is some(name) {
      anonymous.push(name)
    }
  }

  // The names are the same whether or not the anonymous rows are in the file.
  for (rows, expected) in [(all, anonymous), (public, List<Text>())] {
    actual = sample.read_by_program(rows)
    honored = roll.honor_roll(actual)
    expect honored.named.map(each => "{actual.directory.parties[each.party].id} {each.tier.name}")
      == named
    expect honored.anonymous.map(earned => "{earned.name}") == expected
  }
}
