// Generates files with mistakes in them, and has the model say which have to be refused, and where.
import ./appeal { Files }
import ./model { Draw, Linked, Row, Sample, can_link, is_double_entry, link_up }
import ./sheet { Problem }

fn refusal(files: Files) -> Problem? {
  _ = appeal.read(files) catch e { return e }
  none
}

// The headings are on line 1.
const first_line = 2

// Whether making one match of the two would put anonymous money on a named row. A match would be
// linked to the promise, and two promises would be merged into either of them.
fn would_expose(reported: Linked, promise: Linked) -> Bool {
  if reported.row.kind is :match_pledge { return reported.is_hidden() != promise.is_hidden() }
  reported.is_hidden() and not reported.row.is_anonymous and not promise.is_hidden()
}

// The rows are refused just when two of them are one match. The message is at one of those, and
// names the other. Following its advice exposes nothing.
fn expect_only_double_entry_refused(sample: Sample, rows: [Linked]) {
  answer = refusal(sample.files(rows))
  expect (answer is not none) == rows.any(a => rows.any(b => is_double_entry(a, b)))
  problem = answer else return

  expect problem.file == "gifts.csv"
  reported = sample.in_file_order(rows)[(problem.line else panic("a row has a line")) - first_line]
  expect rows.any(promise => {
    promise.row.kind is :match_pledge
      and is_double_entry(reported, promise)
      and problem.message.starts_with("this employer already promised a match in {promise.ids[0]},")
      and (problem.message.ends_with(" anonymous") or not would_expose(reported, promise))
  })
}

test "rows are refused just when a promised match is entered twice" (sample: Sample) {
  expect_only_double_entry_refused(sample, link_up(sample.draws, allow_double_entry: true))
}

// Drawn rows seldom have one employer matching the same money, so this gives them all one donor.
test "the same holds when one employer makes every match" (sample: Sample) {
  draws = sample.draws.map(draw => Draw { ..draw, row: Row { ..draw.row, donor: :acme } })
  expect_only_double_entry_refused(sample, link_up(draws, allow_double_entry: true))
}

// Returns the files with one more row, which is `line` of gifts.csv.
fn with_row(files: Files, line: Int, row: Str) -> Files {
  var lines = files.gifts.lines()
  lines.insert(line - 1, row)
  Files { ..files, gifts: lines.join("\n") }
}

test "a row is refused at its line unless it links to what it can pay or match" (
  sample: Sample,
  row: Row,
  place: u8,
) {
  // The new row has a donor of its own, so it can't be a double entry.
  all = link_up(sample.draws)
  valid = sample.files(all)
  files = Files { ..valid, donors: "{valid.donors}zed,Zed,organization,\n" }
  line = first_line + Int(place) % (all.size + 1)

  var links: List<(Text, Bool)> = [("", row.kind is :gift | :pledge), ("X", false)]
  for target in all { links.push(("{target.ids[0]}", can_link(row, target))) }
  for (link, is_allowed) in links {
    answer = refusal(with_row(files, line, "X,{row.when.date},{row.kind.name},zed,1,{link},,"))
    if is_allowed {
      expect answer is none
    } else {
      expect answer is some(problem) and problem.file == "gifts.csv" and problem.line == line
      expect answer is some(problem) and problem.message.starts_with("a {row.kind.name} ")
    }
  }
}

table Mistake    | row: Str                           | complaint: Str {
  no_id          | ",2026-06-01,gift,ann,1,,,"        | "id: "
  no_such_day    | "X,2026-02-30,gift,ann,1,,,"       | "date: "
  no_such_kind   | "X,2026-06-01,refund,ann,1,,,"     | "kind: "
  no_such_donor  | "X,2026-06-01,gift,Ann,1,,,"       | "there's no donor Ann "
  no_such_sharer | "X,2026-06-01,gift,ann,1,,bo;lee," | "there's no donor lee "
  no_such_link   | "X,2026-06-01,payment,ann,1,Y,,"   | "there's no record Y "
  negative       | "X,2026-06-01,gift,ann,-1,,,"      | "amount: "
  doubtful       | "X,2026-06-01,gift,ann,1,,,maybe"  | "anonymous: "
  cut_short      | "X,2026-06-01,gift,ann,1,,"        | "a row has a different number of cells"
}

test "a mistaken row is refused at its line, wherever it is" (sample: Sample, place: u8) {
  all = link_up(sample.draws)
  line = first_line + Int(place) % (all.size + 1)
  for mistake in Mistake.all {
    expect refusal(with_row(sample.files(all), line, mistake.row)) is some(problem)
      and problem.file == "gifts.csv"
      and problem.line == line
      and problem.message.starts_with(mistake.complaint)
  }
}

test "a row that's there twice is refused" (sample: Sample) {
  rows = sample.in_file_order(link_up(sample.draws))
  last_line = first_line + rows.size
  for position, row in rows {
    expect refusal(with_row(sample.files(rows), last_line, row.line())) == Problem {
      file: "gifts.csv",
      line: last_line,
      message: "the id {row.ids[0]} is already used on line {first_line + position}",
    }
  }
}
