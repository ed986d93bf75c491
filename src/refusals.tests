// Generates files with mistakes in them, and has the model say which have to be refused, and where.
import ./appeal { Files }
import ./directory
import ./model { Adjustment, Draw, Linked, Row, Sample, Who, can_link, cell, is_double_entry }
import ./records
import ./sheet { Problem }

fn problem_in(files: Files) -> Problem? {
  _ = appeal.read(files) catch e { return e }
  none
}

// The headings are on line 1.
const first_line = 2

// Whether making one match of the two would put anonymous money on a named row. A match would be
// linked to the promise, and two promises would be merged into either of them.
fn would_expose(reported: Linked, promise: Linked) -> Bool {
  if reported.row.kind is :match_pledge { return reported.is_hidden() != promise.is_hidden() }
  reported.is_hidden() and not reported.row.is_anonymous and not promise.is_hidden()
}

// The rows are refused just when two of them are one match. The message is at one of those, and
// names the other. Following its advice exposes nothing.
fn expect_only_double_entry_refused(sample: Sample, rows: [Linked]) {
  answer = problem_in(sample.files(rows))
  expect (answer is not none) == rows.any(a => rows.any(b => is_double_entry(a, b)))
  problem = answer else return

  expect problem.file == "gifts.csv"
  reported = sample.in_file_order(rows)[(problem.line else panic("a row has a line")) - first_line]
  expect rows.any(promise => {
    promise.row.kind is :match_pledge
      and is_double_entry(reported, promise)
      and problem.message.starts_with("this employer already promised a match in {promise.ids[0]},")
      and (problem.message.ends_with(" anonymous") or not would_expose(reported, promise))
  })
}

test "rows are refused just when a promised match is entered twice" (sample: Sample) {
  expect_only_double_entry_refused(sample, sample.link_up(allow_double_entry: true))
}

// Drawn rows seldom have one employer matching the same money, so this gives them all one donor.
test "with one employer, rows are refused just when a promised match is entered twice" (
  sample: Sample,
) {
  draws = sample.draws.map(draw => Draw { ..draw, row: Row { ..draw.row, donor: :acme } })
  expect_only_double_entry_refused(
    sample,
    Sample { ..sample, draws }.link_up(allow_double_entry: true),
  )
}

// Drawn rows seldom have the same donor, so this also tries each donor on all of them.
test "rows are refused just when a person matches their own giving" (sample: Sample) {
  with_one_donor = Who.all.map(donor => {
    sample.draws.map(draw => Draw { ..draw, row: Row { ..draw.row, donor } })
  })

  for draws in with_one_donor + [copy sample.draws[..]] {
    rows = Sample { ..sample, draws }.link_up(allow_own_match: true)
    expected = sample.in_file_order(rows).find_where(row => row.is_own_match()).map(position => {
      message = "a person can't match their own giving, so the donor should be the employer"
      Problem { file: "gifts.csv", line: first_line + position, message }
    })

    expect problem_in(sample.files(rows)) == expected
  }
}

// The message is at the first row that a matched household shares, and names one of its members.
fn expect_only_employee_sharers_refused(sample: Sample, rows: [Linked]) {
  answer = problem_in(sample.files(rows))
  for position, linked in sample.in_file_order(rows) {
    mistaken = linked.row.sharers().filter(sharer => sample.employees(linked).has(sharer))
    if mistaken.is_empty() { continue }

    expect answer is some(problem)
      and problem.file == "gifts.csv"
      and problem.line == first_line + position
      and mistaken.any(who => problem.message.starts_with("{who.name} can't share this match, "))
    return
  }

  expect answer is none
}

test "rows are refused just when a match is shared with a household that it matches" (
  sample: Sample,
) {
  expect_only_employee_sharers_refused(sample, sample.link_up(allow_employee_sharers: true))
}

// Only one mistake is reported, so this tries each donor on each row of a good file.
test "one more sharer is refused just when the row matches their household's giving" (
  sample: Sample,
) {
  rows = sample.link_up()
  for id in 0..rows.size {
    for sharer in Who.all {
      var shared = copy rows
      shared[id].row.shared_with[2] = sharer
      relinked = shared.map(linked => {
        Linked { ..linked, chain: linked.ids.map(each => shared[each].row) }
      })

      expect_only_employee_sharers_refused(sample, relinked)
    }
  }
}

// Returns the files with one more row, which is `line` of gifts.csv.
fn with_row(files: Files, line: Int, row: Str) -> Files {
  var lines = files.gifts.lines()
  lines.insert(line - 1, row)
  Files { ..files, gifts: lines.join("\n") }
}

test "a row is refused at its line unless it links to what it can pay or match" (
  sample: Sample,
  row: Row,
  place: u8,
) {
  // The new row has a donor of its own, so it can't be a double entry.
  all = sample.link_up()
  valid = sample.files(all)
  files = Files { ..valid, donors: "{valid.donors}zed,Zed,organization,\n" }
  line = first_line + Int(place) % (all.size + 1)

  var links: List<(Text, Bool)> = [("", row.kind is :gift | :pledge), ("X", false)]
  for target in all { links.push(("{target.ids[0]}", can_link(row, target))) }
  for (link, is_allowed) in links {
    answer = problem_in(with_row(files, line, "X,{row.when.date},{row.kind.name},zed,1,{link},,"))
    if is_allowed {
      expect answer is none
    } else {
      expect answer is some(problem) and problem.file == "gifts.csv" and problem.line == line
      expect answer is some(problem) and problem.message.starts_with("a {row.kind.name} ")
    }
  }
}

// Each of these takes all that's left of a row, and differs from a good one in one cell at most.
test "a refund or a write-off is refused at its line unless it fits its row" (
  sample: Sample,
  drawn: Row,
) {
  all = sample.rows()
  files = sample.files(all)
  line = files.gifts.lines().size + 1
  for target in all {
    kind = if target.is_promise() { "write_off" } else { "refund" }
    other_kind = if target.is_promise() { "refund" } else { "write_off" }
    (date, donor, id) = (target.row.when.date, target.row.donor.name, target.ids[0])
    sharers = drawn.sharers().map(sharer => sharer.name).join(";")
    rest = cell(max(target.left(), 1))
    for (row, fits) in [
      ("{drawn.when.date},{kind},{donor},{rest},{id},,", drawn.when.date >= date),
      ("{date},{other_kind},{donor},{rest},{id},,", false),
      ("{date},{kind},{drawn.donor.name},{rest},{id},,no", drawn.donor.name == donor),
      ("{date},{kind},{donor},{cell(target.left() + 1)},{id},,", false),
      ("{date},{kind},{donor},{rest},,,", false),
      ("{date},{kind},{donor},{rest},{id},{sharers},", sharers.is_empty()),
      ("{date},{kind},{donor},{rest},{id},,yes", false),
    ] {
      answer = problem_in(with_row(files, line, "X,{row}"))
      if fits and target.left() > 0 {
        expect answer is none
      } else {
        expect answer is some(problem) and problem.file == "gifts.csv" and problem.line == line
      }
    }
  }
}

test "taking every row back in full changes no refusal" (sample: Sample) {
  for rows in [
    sample.link_up(allow_double_entry: true, allow_own_match: true),
    sample.link_up(allow_employee_sharers: true),
  ] {
    taken_back = rows.map(linked => {
      // These come last in the file, so the other rows keep their lines.
      whole = Adjustment {
        id: "x{linked.ids[0]}",
        when: :next_year,
        cents: linked.left(),
        place: 255,
      }

      Linked { ..linked, adjustments: [whole] }
    })

    expect problem_in(sample.files(taken_back)) == problem_in(sample.files(rows))
  }
}

table Mistake    | row: Str                           | complaint: Str {
  no_id          | ",2026-06-01,gift,ann,1,,,"        | "id: "
  no_such_day    | "X,2026-02-30,gift,ann,1,,,"       | "date: "
  no_such_kind   | "X,2026-06-01,rebate,ann,1,,,"     | "kind: "
  no_such_donor  | "X,2026-06-01,gift,Ann,1,,,"       | "there's no donor Ann "
  no_such_sharer | "X,2026-06-01,gift,ann,1,,bo;lee," | "there's no donor lee "
  no_such_link   | "X,2026-06-01,payment,ann,1,Y,,"   | "there's no record Y "
  negative       | "X,2026-06-01,gift,ann,-1,,,"      | "amount: "
  doubtful       | "X,2026-06-01,gift,ann,1,,,maybe"  | "anonymous: "
  cut_short      | "X,2026-06-01,gift,ann,1,,"        | "a row has a different number of cells"
}

test "a mistaken row is refused at its line, wherever it is" (sample: Sample, place: u8) {
  all = sample.link_up()
  line = first_line + Int(place) % (all.size + 1)
  for mistake in Mistake.all {
    expect problem_in(with_row(sample.files(all), line, mistake.row)) is some(problem)
      and problem.file == "gifts.csv"
      and problem.line == line
      and problem.message.starts_with(mistake.complaint)
  }
}

test "a row that's there twice is refused" (sample: Sample) {
  rows = sample.in_file_order(sample.link_up())
  last_line = first_line + rows.size
  for position, row in rows {
    expect problem_in(with_row(sample.files(rows), last_line, row.line())) == Problem {
      file: "gifts.csv",
      line: last_line,
      message: "the id {row.ids[0]} is already used on line {first_line + position}",
    }
  }
}

table Sheet  | file: Str        | separators: Int {
  households | "households.csv" | 1
  donors     | "donors.csv"     | 3
  gifts      | "gifts.csv"      | 7
}

fn Sheet.text_in(self, files: Files) -> Str {
  match self {
    :households => files.households
    :donors => files.donors
    :gifts => files.gifts
  }
}

fn Sheet.replace_in(self, files: Files, text: Str) -> Files {
  match self {
    :households => Files { ..files, households: text }
    :donors => Files { ..files, donors: text }
    :gifts => Files { ..files, gifts: text }
  }
}

// A file with columns that aren't read, some before the others and the rest after.
data Layout { before: Few, after: Few }
type Few = Int where 0 <= it <= 2

fn Layout.unread(self) -> Int { @before + @after }

// `note` gives the cell for a position among the lines, headings included, and an unread column.
fn Layout.add_notes(
  self,
  files: Files,
  sheet: Sheet,
  ending: Str,
  note: fn(Int, Int) -> Text,
) -> Files {
  var noted = ""
  for position, line in sheet.text_in(files).lines() {
    var cells = List.filled_by(@unread(), column => note(position, column))
    cells.insert(@before, line)
    noted.add(cells.join(",") + ending)
  }

  sheet.replace_in(files, noted)
}

// Returns each row of the three files, as it was read.
fn rows_read(files: Files) -> List<Text> {
  known = directory.read(files.households, files.donors)
  known.parties.map(party => "{party.id} {party.name.text}")
    + known.donors.map(donor => "{donor.id} {donor.name.text} {known.parties[donor.party].id}")
    + records.read(files.gifts, known).all.map(record => record.id)
}

table Note | text: Str {
  blank    | ""
  plain    | "gala"
  ditto    | `"`
  unclosed | `"in memory of Al`
  inches   | `a plaque of 12"`
}

// Four stray quotes in three columns can get past the owner's rule. See README.md.
test "every row is read or the file is refused, wherever stray quotes are in two columns" (
  sample: Sample,
  before: Few,
  notes: List<(u8, Bool, Note)>,
  is_crlf: Bool,
) {
  rows = sample.in_file_order(sample.link_up())
  valid = sample.files(rows)
  expect rows_read(valid).ends_with(rows.map(row => "{row.ids[0]}"))

  layout = Layout { before, after: 2 - before }
  for sheet in Sheet.all {
    row_count = sheet.text_in(valid).lines().size - 1
    files = layout.add_notes(valid, sheet, if is_crlf { "\r\n" } else { "\n" }, (at, column) => {
      drawn = notes.first_where(((place, is_second, _)) => {
        at == 1 + Int(place) % max(row_count, 1) and is_second == (column == 1)
      })

      drawn?.2.text else ""
    })

    expect problem_in(files) is not none or rows_read(files) == rows_read(valid)
  }
}

fn is_refused_as_swallowed(files: Files, sheet: Sheet, line: Int) -> Bool {
  problem_in(files) is some(problem)
    and problem.file == sheet.file
    and problem.line == line
    and problem.message.starts_with("a stray quote may have swallowed rows")
}

test "a quote that runs on to a later row is refused at the line where it opens" (
  sample: Sample,
  layout: Layout,
  place: u8,
) {
  valid = sample.files(sample.link_up())
  for sheet in Sheet.all {
    lines = sheet.text_in(valid).lines().size
    opens = Int(place) % lines
    for closes in opens + 1..lines {
      for first in 0..layout.unread() {
        for second in first..layout.unread() {
          files = layout.add_notes(valid, sheet, "\n", (at, column) => {
            if [(opens, first), (closes, second)].has((at, column)) { `"` } else { "" }
          })

          expect is_refused_as_swallowed(files, sheet, opens + 1)
        }
      }
    }
  }
}

test "a quote that runs on from a column that's read is refused at the line where it opens" (
  sample: Sample,
  place: u8,
) {
  valid = sample.files(sample.link_up())
  for sheet in Sheet.all {
    lines = sheet.text_in(valid).lines()
    opens = Int(place) % lines.size
    for closes in opens + 1..lines.size {
      for column in 0..=sheet.separators {
        var cells = lines.map(line => line.split(',').map(each => "{each}"))
        cells[opens][column].insert(0, `"`)
        cells[closes][column].add(`"`)

        files = sheet.replace_in(valid, cells.map(row => row.join(",")).join("\n"))
        expect is_refused_as_swallowed(files, sheet, opens + 1)
      }
    }
  }
}

test "a quoted cell is refused just when it has a line break and a row's commas" (
  sample: Sample,
  layout: Layout,
  place: u8,
) {
  valid = sample.files(sample.link_up())
  for sheet in Sheet.all {
    position = Int(place) % sheet.text_in(valid).lines().size
    separators = sheet.separators + layout.unread()
    for noted in 0..layout.unread() {
      for line_break in ["", "\n", "\r\n", "\r"] {
        for commas in separators - 1..=separators + 1 {
          // The other notes' commas don't count toward this one's.
          files = layout.add_notes(valid, sheet, "\n", (at, column) => {
            is_noted = (at, column) == (position, noted)
            if is_noted { "\"a,{line_break}{"b,".repeat(commas - 1)}\"" } else { `"c, d"` }
          })

          if line_break.is_empty() or commas < separators {
            expect rows_read(files) == rows_read(valid)
          } else {
            expect is_refused_as_swallowed(files, sheet, position + 1)
          }
        }
      }
    }
  }
}
