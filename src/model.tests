// Compares the printed reports with a slow model, on generated files. The model works on the rows
// as they're written, in cents, and uses none of the program's code.
import ./appeal { Appeal, Files }
import ./directory { PartyId }
import ./policy { Counting }
import ./progress
import ./recognition
import ./reports

pub table Who | title: Str    | is_person: Bool {
  ann         | "Ann Zell"    | true
  bo          | "bo Yates"    | true
  cy          | "Ćy Dunn"     | true
  fund        | "Family Fund" | false
  acme        | "Acme"        | false
}

pub table Home | title: Str {
  lee          | "The Lees"
  ito          | "Dai and Emi Ito"
}

// The ids by their titles, ignoring case and accents.
const alphabetical = ["acme", "ann", "bo", "cy", "ito", "fund", "lee"]

pub table When | date: Str    | is_in_appeal: Bool {
  long_ago     | "2023-12-31" | false
  cutoff       | "2024-01-01" | false
  last_year    | "2025-12-31" | false
  first_day    | "2026-01-01" | true
  midyear      | "2026-06-15" | true
  last_day     | "2026-12-31" | true
  next_year    | "2027-01-01" | false
}

pub table Sum | cents: Int | text: Str {
  cent        | 1          | "0.01"
  small       | 9_999      | "99.99"
  medium      | 50_000     | "500"
  large       | 100_000    | "1000"
}

pub type Kind = gift | pledge | payment | match_pledge | match

// A drawn list inside a list is nearly always short, so a row has three places for sharers.
pub data Row {
  kind: Kind,
  when: When,
  donor: Who,
  sum: Sum,
  shared_with: [Who?; 3],
  is_anonymous: Bool,
}

// `chain` has this row and then each row that its links lead to. `ids` has their ids.
pub data Linked { row: Row, chain: List<Row>, ids: List<Int>, adjustments: List<Adjustment> = [] }

// A refund or a write-off of the row that holds it.
pub data Adjustment { id: Text, when: When, cents: Int, place: u8 }

// `choice` picks one of the earlier rows that this one may link to. The file is in order of
// `place`.
pub data Draw { row: Row, choice: u8, place: u8 }
pub type Draws = List<Draw> where it.size <= 14

// A drawn adjustment. `choice` picks its row, and `part` is how much it takes of what's left.
pub data Cut { choice: u8, part: Part, when: When, place: u8 }
pub type Part = a_cent | half | all_but_a_cent | everything
pub type Cuts = List<Cut> where it.size <= 8

// `homes` has each donor's household, so any of them may be in one, even an employer.
pub data Sample {
  draws: Draws,
  cuts: Cuts,
  homes: [Home?; 5],
  toward_goal: Counting,
  recognition: Counting,
}

data Party { id: Text, title: Text, members: List<Who>, is_household: Bool }

// They're in alphabetical order.
fn Sample.parties(self) -> List<Party> {
  together = Home.all.map(home => {
    members = Who.all.filter(who => @homes[Int(who)] == home)
    Party { id: home.name, title: home.title, members, is_household: true }
  })

  alone = Who.all.filter(who => @homes[Int(who)] is none).map(who => {
    Party { id: who.name, title: who.title, members: [who], is_household: who.is_person }
  })

  (together + alone).sorted_by(party => rank(party.id))
}

fn rank(id: Str) -> Int { alphabetical.find(id) else panic("every id is listed") }

// A row that has nothing to link to becomes a pledge.
pub fn Sample.link_up(
  self,
  allow_double_entry: Bool = false,
  allow_own_match: Bool = false,
  allow_employee_sharers: Bool = false,
) -> List<Linked> {
  var all = List<Linked>()
  for id, draw in @draws {
    choices = all
      .filter(target => can_link(draw.row, target))
      .map(target => {
        Linked { row: draw.row, chain: [draw.row] + target.chain, ids: [id] + target.ids }
      })
      .filter(linked => allow_double_entry or not all.any(other => is_double_entry(linked, other)))
      .filter(linked => allow_own_match or not linked.is_own_match())

    if choices.is_empty() {
      row = Row { ..draw.row, kind: if draw.row.kind is :gift { :gift } else { :pledge } }
      all.push(Linked { row, chain: [row], ids: [id] })
    } else {
      linked = choices[Int(draw.choice) % choices.size]
      all.push(if allow_employee_sharers { linked } else { @without_employee_sharers(linked) })
    }
  }

  all
}

// For a match, or cash toward one, returns the members of each household whose giving it matches.
pub fn Sample.employees(self, linked: Linked) -> List<Who> {
  giving = linked.chain[linked.own_rows().size..]
  @parties()
    .filter(party => party.is_household and names(giving, party.members))
    .flat_map(party => party.members)
}

fn Sample.without_employee_sharers(self, linked: Linked) -> Linked {
  var row = linked.row
  for edit place in row.shared_with {
    if place is some(sharer) and @employees(linked).has(sharer) { place = none }
  }

  Linked { ..linked, row, chain: [row] + copy linked.chain[1..] }
}

// The drawn rows, with their refunds and write-offs.
pub fn Sample.rows(self) -> List<Linked> {
  var all = @link_up()
  if all.is_empty() { return all }

  for number, cut in @cuts {
    at = Int(cut.choice) % all.size
    left = all[at].left()
    cents = match cut.part {
      :a_cent => min(left, 1)
      :half => left / 2
      :all_but_a_cent => left - 1
      :everything => left
    }

    if cents <= 0 { continue }
    when = if cut.when.date < all[at].row.when.date { all[at].row.when } else { cut.when }
    all[at].adjustments.push(Adjustment { id: "x{number}", when, cents, place: cut.place })
  }

  all
}

pub fn can_link(row: Row, target: Linked) -> Bool {
  if row.kind is :gift | :pledge { return false }
  if target.row.kind is :match_pledge { return row.kind is :payment | :match }
  if row.kind is :payment { return target.row.kind is :pledge }
  not target.is_match()
}

// One employer matches the same money twice, and at least once by a promise.
pub fn is_double_entry(a: Linked, b: Linked) -> Bool {
  [a, b].all(linked => linked.is_match() and not linked.pays_a_promise())
    and a.ids[0] != b.ids[0]
    and a.row.donor == b.row.donor
    and (a.row.kind is :match_pledge or b.row.kind is :match_pledge)
    and (a.ids.has(b.ids[1]) or b.ids.has(a.ids[1]))
}

pub fn Linked.is_own_match(self) -> Bool {
  @row.kind is :match | :match_pledge
    and not @pays_a_promise()
    and @row.donor.is_person
    and @row.donor == @chain[1].donor
}

fn Linked.is_match(self) -> Bool { @chain.any(row => row.kind is :match | :match_pledge) }
pub fn Linked.is_promise(self) -> Bool { @row.kind is :pledge | :match_pledge }
pub fn Linked.is_hidden(self) -> Bool { @chain.any(row => row.is_anonymous) }
fn Linked.is_in_appeal(self) -> Bool { @chain[@chain.size - 1].when.is_in_appeal }

pub fn Linked.left(self) -> Int { @row.sum.cents - @adjustments.sum(each => each.cents) }

fn Linked.pays_a_promise(self) -> Bool {
  @row.kind is :payment or (@row.kind is :match and @chain[1].kind is :match_pledge)
}

// The rows of the chain, without the giving that a match is a match of.
fn Linked.own_rows(self) -> [Row] {
  @chain[..if @pays_a_promise() { 2 } else { 1 }]
}

// For a match, or cash toward one, returns the row that's matched.
fn matched_row(all: [Linked], linked: Linked) -> Linked? {
  id = try linked.ids.get(linked.own_rows().size)
  all.first_where(other => other.ids[0] == id) else panic("links lead to rows")
}

pub fn Row.sharers(self) -> List<Who> { @shared_with.filter_map(place => place) }

fn names(rows: [Row], group: [Who]) -> Bool {
  rows.any(row => group.has(row.donor) or row.sharers().any(sharer => group.has(sharer)))
}

fn cash(linked: Linked) -> Int {
  if linked.is_promise() { 0 } else { linked.left() }
}

fn paid_on(all: [Linked], promise: Linked) -> Int {
  all.filter(other => other.pays_a_promise() and other.ids[1] == promise.ids[0]).sum(cash)
}

fn owed(all: [Linked], linked: Linked) -> Int {
  if linked.is_promise() { max(linked.left() - paid_on(all, linked), 0) } else { 0 }
}

fn owed_if_counted(all: [Linked], linked: Linked, counting: Counting) -> Int {
  basis = if linked.is_match() { counting.matches.name } else { counting.pledges.name }
  if basis == "promised" { owed(all, linked) } else { 0 }
}

fn recognized(all: [Linked], group: [Who], counting: Counting) -> Int {
  all.sum(linked => {
    is_cut_off = matched_row(all, linked) is some(matched) and matched.left() == 0
    rows = if counting.matches is :excluded or is_cut_off {
      linked.own_rows()
    } else {
      linked.chain[..]
    }

    is_due = linked.is_in_appeal() and names(rows, group)
    if is_due { cash(linked) + owed_if_counted(all, linked, counting) } else { 0 }
  })
}

fn tier(cents: Int) -> Text? {
  if cents >= 100_000 { "Patrons" } else if cents >= 10_000 { "Friends" } else { none }
}

// Returns the household's list, and the day that it last gave before the appeal.
fn standing(all: [Linked], members: [Who]) -> (Text, Text)? {
  theirs = all.filter(linked => linked.left() > 0 and names(linked.own_rows(), members))

  // A row counts on the date of the gift or pledge that it leads to, and cash on its own date too.
  dates = theirs.map(linked => linked.chain[linked.chain.size - 1].when)
    + theirs.filter(linked => not linked.is_promise()).map(linked => linked.row.when)

  last = [When.last_year, :cutoff, :long_ago].first_where(when => dates.has(when))
  if dates.any(when => when.is_in_appeal) {
    if last is some(when) { ("Renewed", when.date) } else { ("New", "never") }
  } else {
    if last is some(when) and when is not :long_ago { ("Lapsed", when.date) } else { none }
  }
}

pub fn Sample.files(self, rows: [Linked]) -> Files {
  var households = "id,name\n"
  for home in Home.all { households.add("{home.name},{home.title}\n") }

  var donors = "id,name,kind,household\n"
  for who in Who.all {
    kind = if who.is_person { "person" } else { "organization" }
    donors.add("{who.name},{who.title},{kind},{@homes[Int(who)]?.name else ""}\n")
  }

  lines = rows.map(linked => (@draws[linked.ids[0]].place, linked.line()))
    + rows.flat_map(linked => linked.adjustments.map(each => (each.place, each.line(linked))))

  var gifts = "id,date,kind,donor,amount,link,shared_with,anonymous\n"
  for (_, line) in lines.sorted_by(((place, _)) => place) { gifts.add("{line}\n") }

  Files { policy: @policy_json(), households, donors, gifts }
}

pub fn Sample.in_file_order(self, rows: [Linked]) -> List<Linked> {
  rows.sorted_by(linked => @draws[linked.ids[0]].place)
}

pub fn Linked.line(self) -> Text {
  link = if @ids.size > 1 { "{@ids[1]}" } else { "" }
  sharers = @row.sharers().map(sharer => sharer.name).join(";")
  anonymous = if @row.is_anonymous { "yes" } else { "" }
  "{@ids[0]},{@row.when.date},{@row.kind.name},{@row.donor.name},{@row.sum.text},{link},{sharers},{anonymous}"
}

pub fn Adjustment.line(self, linked: Linked) -> Text {
  kind = if linked.is_promise() { "write_off" } else { "refund" }
  "{@id},{@when.date},{kind},{linked.row.donor.name},{cell(@cents)},{linked.ids[0]},,"
}

pub fn cell(cents: Int) -> Text { "{cents / 100}.{(cents % 100).zero_pad(2)}" }

fn Sample.policy_json(self) -> Text {
  """
    \{
      "name": "Fund",
      "starts": "2026-01-01",
      "ends": "2026-12-31",
      "lapsed_since": "2024-01-01",
      "goal": 1000,
      "toward_goal": {counting_json(@toward_goal)},
      "recognition": {counting_json(@recognition)},
      "tiers": [\{"name": "Friends", "minimum": 100}, \{"name": "Patrons", "minimum": 1000}]
    }
    """
}

fn counting_json(counting: Counting) -> Text {
  "\{\"pledges\": \"{counting.pledges.name}\", \"matches\": \"{counting.matches.name}\"}"
}

fn Sample.read_by_program(self, rows: [Linked]) -> Appeal { appeal.read(@files(rows)) }

fn money(cents: Int) -> Text { "{(cents / 100).with_commas()}.{(cents % 100).zero_pad(2)}" }

fn amounts(cents: [Int]) -> Text { cents.map(money).join("|") }

// Returns the lines below a report's title, with a bar in place of the padding between cells.
fn body(report: Str) -> List<Text> {
  report.lines()[3..].filter(line => not line.is_empty()).map(line => {
    line.split_text("  ").map(cell => cell.trim()).filter(cell => not cell.is_empty()).join("|")
  })
}

test "the progress report matches the model" (sample: Sample) {
  all = sample.rows()
  ours = all.filter(linked => linked.is_in_appeal())
  var expected: List<Text> = ["Received|Outstanding|Committed|Toward goal"]
  var raised = 0
  for (label, rows) in [
    ("Donors", ours.filter(linked => not linked.is_match())),
    ("Employer matches", ours.filter(linked => linked.is_match())),
    ("Total", ours),
  ] {
    received = rows.sum(cash)
    outstanding = rows.sum(linked => owed(all, linked))
    raised = rows
      .filter(linked => not (linked.is_match() and sample.toward_goal.matches is :excluded))
      .sum(linked => cash(linked) + owed_if_counted(all, linked, sample.toward_goal))
    expected.push("{label}|{amounts([received, outstanding, received + outstanding, raised])}")
  }

  // The goal is 100,000 cents, and each of the bar's 40 marks is 2.5% of it.
  percent = raised / 1000
  expected.push("[{"#".repeat(min(percent * 2 / 5, 40)).pad_end(40, '.')}] {percent}%")
  expected.push(match (raised - 100_000).sign() {
    0 => "Goal 1,000.00: reached exactly"
    1 => "Goal 1,000.00: {money(raised - 100_000)} over"
    else => "Goal 1,000.00: {money(100_000 - raised)} to go"
  })

  expect body(reports.progress_report(sample.read_by_program(all))) == expected
}

test "the promises report matches the model" (sample: Sample) {
  all = sample.rows()
  unpaid =
    sample.in_file_order(all).filter(linked => linked.is_in_appeal() and owed(all, linked) > 0)
  var expected: List<Text> = ["Record|Kind|Donor|Promised|Received|Outstanding"]
  var sums = [0, 0, 0]
  for promise in unpaid {
    kind = if promise.is_match() { "match" } else { "pledge" }
    figures = [promise.left(), paid_on(all, promise), owed(all, promise)]
    expected.push("{promise.ids[0]}|{kind}|{promise.row.donor.title}|{amounts(figures)}")
    for column, cents in figures { sums[column] += cents }
  }

  expected.push("Total|{amounts(sums)}")
  expect body(reports.promises_report(sample.read_by_program(all))) == expected
}

test "the credit report matches the model" (sample: Sample) {
  all = sample.rows()
  ours = all.filter(linked => linked.is_in_appeal())
  var expected: List<Text> = ["Id|Donor|Paid|Owes|Recognition"]
  for who in Who.all.sorted_by(who => rank(who.name)) {
    own = ours.filter(linked => linked.row.donor == who)
    figures = [
      own.sum(cash),
      own.sum(linked => owed(all, linked)),
      recognized(all, [who], sample.recognition),
    ]

    if figures.sum() > 0 { expected.push("{who.name}|{who.title}|{amounts(figures)}") }
  }

  expected.push("Total|{amounts([ours.sum(cash), ours.sum(linked => owed(all, linked))])}")
  expected.push(
    "Recognition has no total, since several donors may be recognized for the same money."
  )
  expect body(reports.credit_report(sample.read_by_program(all))) == expected
}

test "the households report matches the model" (sample: Sample) {
  all = sample.rows()
  var expected = List<Text>()
  for heading in ["New", "Renewed", "Lapsed"] {
    var lines = List<Text>()
    for party in sample.parties().filter(party => party.is_household) {
      if standing(all, party.members) is some((list, last_gave)) and list == heading {
        cents = recognized(all, party.members, sample.recognition)
        lines.push("{party.id}|{party.title}|{money(cents)}|{last_gave}")
      }
    }

    expected.push("{heading} ({lines.size})")
    if not lines.is_empty() { expected.push("Id|Household|Recognition|Last gave before") }
    expected.append(lines)
  }

  expect body(reports.households_report(sample.read_by_program(all))) == expected
}

fn worth(all: [Linked], linked: Linked) -> Int { max(linked.left(), paid_on(all, linked)) }

test "the adjustments report matches the model" (sample: Sample) {
  all = sample.rows()
  ours = all.filter(linked => linked.is_in_appeal())
  var lines = List<(u8, Text)>(), sums = [0, 0]
  for linked in ours {
    for each in linked.adjustments {
      figures = if linked.is_promise() { [0, each.cents] } else { [each.cents, 0] }
      about = "{each.id}|{each.when.date}|{linked.row.donor.title}|{linked.ids[0]}"
      lines.push((each.place, "{about}|{amounts(figures)}"))
      for column, cents in figures { sums[column] += cents }
    }
  }

  var expected: List<Text> = ["Record|Date|Donor|Link|Refunded|Written off"]
  for (_, line) in lines.sorted_by(((place, _)) => place) { expected.push(line) }
  expected.push("Total|{amounts(sums)}")

  var to_check = List<Text>()
  for linked in sample.in_file_order(ours).filter(linked => not linked.pays_a_promise()) {
    matched = matched_row(all, linked) else continue
    if matched.adjustments.is_empty() or worth(all, linked) == 0 { continue }
    figures = amounts([worth(all, linked), worth(all, matched)])
    to_check.push("{linked.ids[0]}|{linked.row.donor.title}|{matched.ids[0]}|{figures}")
  }

  expected.push("Matches to check ({to_check.size})")
  if not to_check.is_empty() { expected.push("Record|Employer|Link|Match|Giving") }
  expect body(reports.adjustments_report(sample.read_by_program(all))) == expected + to_check
}

// Returns the ids on the printed list of new households, for an appeal that lasts that year.
fn new_in(year: Int, files: Files) -> List<Text> {
  moved = files.policy.replace(`"lapsed_since": "2024-01-01",`, "").replace("2026", "{year}")
  lines = body(reports.households_report(appeal.read(Files { ..files, policy: moved })))
  end = lines.find_where(line => line.starts_with("Renewed (")) else panic("every list is printed")
  lines[1..end].map(line => "{line.cut('|').0}").filter(id => id != "Id")
}

// This compares the program with itself, so it would catch a mistake that the model shares.
test "over all the years, each household that gave is new just once" (sample: Sample) {
  all = sample.rows()
  welcomed = [2023, 2024, 2025, 2026, 2027].flat_map(year => new_in(year, sample.files(all)))
  giving = all.filter(linked => linked.left() > 0).flat_map(linked => copy linked.own_rows())
  givers = sample.parties().filter(party => party.is_household and names(giving, party.members))

  expect welcomed.sorted() == givers.map(party => party.id).sorted()
}

fn public_rows(all: [Linked]) -> List<Linked> { all.filter(linked => not linked.is_hidden()) }

const footnote = "* Also gave before this appeal\n"

fn has_renewed(all: [Linked], party: Party) -> Bool {
  party.is_household and standing(all, party.members) is some((list, _)) and list == "Renewed"
}

// The public sees the roll, so this one compares every byte.
test "the printed roll matches the model" (sample: Sample) {
  all = sample.rows()
  for mark_renewed in [false, true] {
    expect reports.roll_report(sample.read_by_program(all), mark_renewed)
      == sample.printed_roll(all, mark_renewed)
  }
}

fn Sample.printed_roll(self, all: [Linked], mark_renewed: Bool) -> Text {
  var sections = List<Text>()
  for (name, minimum) in [("Patrons", "1,000.00"), ("Friends", "100.00")] {
    var lines = "", anonymous = 0
    for party in @parties() {
      in_public = recognized(public_rows(all), party.members, @recognition)
      in_all = recognized(all, party.members, @recognition)
      star = if mark_renewed and has_renewed(public_rows(all), party) { " *" } else { "" }
      if tier(in_public) == name { lines.add("  {party.title}{star}\n") }
      if tier(in_all - in_public) == name { anonymous += 1 }
    }

    if anonymous == 1 { lines.add("  Anonymous\n") }
    if anonymous > 1 { lines.add("  Anonymous ({anonymous})\n") }
    if not lines.is_empty() { sections.push("{name} ({minimum} and up)\n{lines}") }
  }

  if sections.is_empty() { sections.push("Nobody has reached a tier yet.\n") }
  if sections.any(section => section.contains("*")) { sections.push(footnote) }
  "Fund: honor roll\n2026-01-01 to 2026-12-31\n\n{sections.join("\n")}"
}

// Returns each indented line of a printed roll, with the heading that it's under.
fn placings(roll: Str) -> List<(Text, Text)> {
  var found = List<(Text, Text)>(), heading = ""
  for line in roll.lines() {
    if line.strip_prefix("  ") is some(name) { found.push((name, heading)) } else { heading = line }
  }

  found
}

// This compares the program with itself, so it would catch a mistake that the model shares. A row's
// refunds and write-offs are deleted with it.
test "deleting the anonymous rows takes only Anonymous off the printed roll" (sample: Sample) {
  all = sample.rows()
  for mark_renewed in [false, true] {
    printed = reports.roll_report(sample.read_by_program(all), mark_renewed)
    without = reports.roll_report(sample.read_by_program(public_rows(all)), mark_renewed)
    expect placings(without)
      == placings(printed).filter(((name, _)) => not name.starts_with("Anonymous"))
    expect without.ends_with(footnote) == printed.ends_with(footnote)
  }
}

test "--mark-renewed adds only stars and their footnote to the roll" (sample: Sample) {
  read = sample.read_by_program(sample.rows())
  marked = reports.roll_report(read, mark_renewed: true)
  expect marked.replace(" *\n", "\n")
    == reports.roll_report(read) + if marked.contains(" *\n") { "\n{footnote}" } else { "" }
}

// This compares the program with itself, as staff did with a pencil.
test "with no anonymous rows, the stars are the roll's names on the Renewed list" (sample: Sample) {
  read = sample.read_by_program(public_rows(sample.rows()))
  lines = body(reports.households_report(read))
  start = lines.find_where(line => line.starts_with("Renewed (")) else panic("it's printed")
  end = lines.find_where(line => line.starts_with("Lapsed (")) else panic("it's printed")
  penciled = placings(reports.roll_report(read)).map(((name, heading)) => {
    is_renewed = lines[start..end].any(line => line.contains("|{name}|"))
    (if is_renewed { "{name} *" } else { name }, heading)
  })

  expect placings(reports.roll_report(read, mark_renewed: true)) == penciled
}

fn five_reports(files: Files) -> List<Text> {
  read = appeal.read(files)
  [
    reports.progress_report(read),
    reports.promises_report(read),
    reports.credit_report(read),
    reports.households_report(read),
    reports.roll_report(read),
  ]
}

test "rows that are taken back in part read as if they were entered at what's left" (
  sample: Sample,
) {
  all = sample.rows().map(linked => {
    if linked.left() > 0 { linked } else { Linked { ..linked, adjustments: [] } }
  })

  files = sample.files(all)
  var rewritten = files.gifts.lines()[..1].map(headings => "{headings}")
  for linked in sample.in_file_order(all) {
    rewritten.push(
      linked.line().replace(
        ",{linked.row.donor.name},{linked.row.sum.text},",
        ",{linked.row.donor.name},{cell(linked.left())},",
      )
    )
  }

  expect five_reports(files) == five_reports(Files { ..files, gifts: rewritten.join("\n") })
}

// Returns the cash received, the committed total, and each donor's and each party's recognition.
fn figures_in_cents(read: Appeal) -> List<Int> {
  sums = progress.measure(read.commitments, read.policy.toward_goal).total().totals
  var figures: List<Int> = [sums.received.units, sums.committed().units]

  credits = recognition.donor_credits(read.commitments, read.policy.recognition, read.directory)
  for who in Who.all {
    figures.push(
      credits.filter(line => Int(line.donor) == Int(who)).sum(line => line.recognition.units)
    )
  }

  recognized = recognition.by_party(read.commitments, read.policy.recognition, read.directory)
  for party: PartyId, _ in read.directory.parties { figures.push(recognized.of(party).units) }

  figures
}

test "no refund or write-off raises a total or anyone's recognition" (sample: Sample) {
  all = sample.rows()
  after = figures_in_cents(sample.read_by_program(all))
  for at, linked in all {
    for left_out in 0..linked.adjustments.size {
      var fewer = copy all
      _ = fewer[at].adjustments.remove(left_out)
      before = figures_in_cents(sample.read_by_program(fewer))
      for column, cents in after { expect cents <= before[column] }
    }
  }
}
