// Reads a CSV file as a spreadsheet exports it, and keeps each row's line for messages.
import csv
import unicode

// A mistake in one of the input files.
pub data Problem { file: Text, line: Int?, message: Text }

pub Problem is Shown {
  fn text(self) -> Text {
    if @line is some(line) { "{@file}, line {line}: {@message}" } else { "{@file}: {@message}" }
  }
}

pub data Row<T> { line: Int, cells: T }

// Every column of T has to be there, unless it's in `optional_columns`. Otherwise a misspelled
// heading such as "annonymous" would read as a column of blanks. Other columns are ignored.
// `check_row` sees each row as it's written, before its cells are converted.
pub fn read_rows<T: csv.Csv + Owned>(
  file: Str,
  text: Str,
  optional_columns: [Str] = [],
  check_row: fn(csv.Reader) fails Problem = accept,
) -> List<Row<T>> {
  decode_rows<T>(file, text, optional_columns, check_row) catch e {
    fail match e {
      Problem(problem) => problem
      csv.ParseError(syntax) => Problem {
        file,
        line: syntax.line,
        message: "{syntax.kind.message()}",
      }
      csv.RecordError(cell) => {
        hint = if cell.hint.is_empty() { "" } else { " ({cell.hint})" }
        Problem { file, line: cell.line, message: "{cell.column}: {cell.message}{hint}" }
      }
    }
  }
}

pub fn accept(_row: csv.Reader) {}

fn decode_rows<T: csv.Csv + Owned>(
  file: Str,
  text: Str,
  optional_columns: [Str],
  check_row: fn(csv.Reader) fails Problem,
) -> List<Row<T>> {
  renamed = with_distinct_headings(file, text, csv.column_names<T>())
  var reader = csv.named_reader(if renamed is some(changed) { changed[..] } else { text }, ',')
  check_no_rows_swallowed(file, reader, reader.names)
  reader.rename_columns(name => unicode.name_key(name))
  for column in csv.column_names<T>() {
    if not reader.names.has(column) and not optional_columns.has(column) {
      fail Problem { file, line: none, message: "there's no column named {column}" }
    }
  }

  options = csv.RecordOptions { allow_missing: optional_columns, trim_cells: true }
  var rows = List<Row<T>>()
  loop {
    // A stray quote can also leave its row with too few cells, and it's the better thing to report.
    has_row = reader.next() catch e {
      check_no_rows_swallowed(file, reader, reader.row)
      fail e
    }

    if not has_row { break }
    check_no_rows_swallowed(file, reader, reader.row)
    if reader.row.all(cell => cell.is_blank()) { continue }
    check_row(reader)
    rows.push(Row { line: reader.line, cells: reader.decode<T>(options) })
  }

  rows
}

const line_breaks = ascii_set("\r\n")

// Two stray quotes in one column are valid CSV, and make one cell of everything between them.
fn check_no_rows_swallowed(file: Str, reader: csv.Reader, cells: [Text]) {
  commas = reader.names.size - 1
  if cells.any(cell => cell.bytes.find_in(line_breaks) is not none and cell.count(",") >= commas) {
    reason = "a cell has a line break and {commas} or more commas"
    message = "a stray quote may have swallowed rows, since {reason}"
    fail Problem { file, line: reader.line, message }
  }
}

// Refuses a repeat of one of `columns`. The reader would refuse any other repeat too, so this then
// numbers all the unused headings. With no repeats it returns none, to save copying a large file.
fn with_distinct_headings(file: Str, text: Str, columns: [Text]) -> Text? {
  var header = csv.reader(text, ',')
  if not header.next() { return none }

  var seen = Set<Text>(), changes = List<csv.Change>(), has_repeat = false
  for position, heading in header.row {
    if heading.is_empty() { continue }
    key = unicode.name_key(heading)
    is_repeat = not seen.add(key)
    if not columns.has(key) {
      changes.push(:set(header.row_number, position, "{heading} (column {position + 1})"))
      has_repeat = has_repeat or is_repeat
    } else if is_repeat {
      fail Problem { file, line: header.line, message: "two columns have the same name: {key}" }
    }
  }

  if not has_repeat { return none }

  // The rows are left out of the rewriting, so that their mistakes are still found in order.
  var rows = text
  for _ in 0..header.line + header.row.sum(heading => heading.count("\n")) {
    rows = rows.cut('\n').1 else ""
  }

  top = csv.with_changes(
    text.trim_suffix(rows),
    csv.Writer.for_programs(','),
    changes,
  ) catch csv.MissingRow(_) {
    panic("the header was just read")
  }

  top + rows
}

pub type Required = Text where not it.is_empty(), "can't be blank"

// Returns the position of the row that has each id, and refuses an id that's used twice.
pub fn positions_by_id<T>(file: Str, rows: [Row<T>], id_of: fn(T) -> Text) -> Map<Text, Size> {
  var positions = Map<Text, Size>()
  for position, row in rows {
    id = id_of(row.cells)
    if positions.get(id) is some(earlier) {
      message = "the id {id} is already used on line {rows[earlier].line}"
      fail Problem { file, line: row.line, message }
    }

    positions[id] = position
  }

  positions
}
