// Reads a CSV file as a spreadsheet exports it, and keeps each row's line for messages.
import csv
import unicode

// A mistake in one of the input files.
pub data Problem { file: Text, line: Int?, message: Text }

pub Problem is Shown {
  fn text(self) -> Text {
    if @line is some(line) { "{@file}, line {line}: {@message}" } else { "{@file}: {@message}" }
  }
}

pub data Row<T> { line: Int, cells: T }

// Every column of T has to be there, unless it's in `optional_columns`. Other columns are ignored.
pub fn read_rows<T: csv.Csv + Owned>(
  file: Str,
  text: Str,
  optional_columns: [Str] = [],
) -> List<Row<T>> {
  map_rows<T>(file, text, optional_columns, row => row.decode<T>())
}

// A row as it's written, before its cells are converted.
pub type WrittenRow { file: Str, reader: read csv.Reader, optional_columns: [Str] }

pub fn WrittenRow.line(self) -> Int { @reader.line }

pub fn WrittenRow.cell(self, column: Str) -> Str? { @reader.get(column) }

pub fn WrittenRow.decode<T: csv.Csv + Owned>(self) -> T {
  options = csv.RecordOptions { allow_missing: @optional_columns, trim_cells: true }
  @reader.decode<T>(options) catch e {
    hint = if e.hint.is_empty() { "" } else { " ({e.hint})" }
    fail Problem { file: @file, line: e.line, message: "{e.column}: {e.message}{hint}" }
  }
}

// Checks the headings, and then has `convert` make a T of each row that isn't blank. The first
// mistake that's found is the one reported, so the order of these steps matters.
pub fn map_rows<T: csv.Csv + Owned>(
  file: Str,
  text: Str,
  optional_columns: [Str],
  convert: fn(WrittenRow) -> T fails Problem,
) -> List<Row<T>> {
  {
    columns = csv.column_names<T>()
    header = read_header(text)
    check_no_column_repeated(file, header, columns)
    check_no_rows_swallowed(file, header.line, header.cells, header.cells.size)

    // The text is only copied if it has to change, since it may be large.
    readable = if header.repeats().is_empty() {
      text
    } else {
      number_unused_headings(text, header, columns)[..]
    }

    var reader = csv.named_reader(readable, ',')
    reader.rename_columns(name => unicode.name_key(name))
    check_no_column_missing(file, reader.names, columns, optional_columns)

    var rows = List<Row<T>>()
    while next_row(file, edit reader) {
      if reader.row.all(cell => cell.is_blank()) { continue }
      cells = convert(WrittenRow { file, reader, optional_columns })
      rows.push(Row { line: reader.line, cells })
    }

    rows
  } catch csv.ParseError(syntax) {
    fail Problem { file, line: syntax.line, message: "{syntax.kind.message()}" }
  }
}

// The row of headings, as it's written. An empty file's has no cells.
data Header { cells: List<Text>, line: Size, row_number: Size }

fn read_header(text: Str) -> Header {
  var reader = csv.reader(text, ',')
  cells = if reader.next() { reader.row } else { [] }
  Header { cells, line: reader.line, row_number: reader.row_number }
}

// Returns each heading that repeats an earlier one, in the form that they're compared in.
fn Header.repeats(self) -> List<Text> {
  var seen = Set<Text>(), found = List<Text>()
  for heading in @cells {
    key = unicode.name_key(heading)
    if not heading.is_empty() and not seen.add(key) { found.push(key) }
  }

  found
}

fn check_no_column_repeated(file: Str, header: Header, columns: [Text]) {
  if header.repeats().first_where(key => columns.has(key)) is some(key) {
    fail Problem { file, line: header.line, message: "two columns have the same name: {key}" }
  }
}

const line_breaks = ascii_set("\r\n")

// Two stray quotes in one column are valid CSV, and make one cell of everything between them.
fn check_no_rows_swallowed(file: Str, line: Int, cells: [Text], column_count: Int) {
  commas = column_count - 1
  if cells.any(cell => cell.bytes.find_in(line_breaks) is not none and cell.count(",") >= commas) {
    reason = "a cell has a line break and {commas} or more commas"
    fail Problem { file, line, message: "a stray quote may have swallowed rows, since {reason}" }
  }
}

// csv.named_reader refuses any repeated heading but an empty one, even in columns that nobody
// reads, and only takes its names from the text. So this returns the text with those headings made
// distinct. All of them are numbered, so that a new name can't clash with one that was there.
fn number_unused_headings(text: Str, header: Header, columns: [Text]) -> Text {
  var changes = List<csv.Change>()
  for position, heading in header.cells {
    if heading.is_empty() or columns.has(unicode.name_key(heading)) { continue }
    changes.push(:set(header.row_number, position, "{heading} (column {position + 1})"))
  }

  // csv.with_changes parses all that it's given. If it had the rows, it would report a stray quote
  // near the end before a bad cell near the start.
  rows = text_below(header, text)
  top = csv.with_changes(
    text.trim_suffix(rows),
    csv.Writer.for_programs(','),
    changes,
  ) catch csv.MissingRow(_) {
    panic("the header was just read")
  }

  top + rows
}

// A reader doesn't say how far into the text it is, so this counts lines. A quoted heading may have
// several.
fn text_below(header: Header, text: Str) -> Str {
  last_line = header.line + header.cells.sum(heading => heading.count("\n"))
  var rest = text
  for _ in 0..last_line { rest = rest.cut('\n').1 else "" }
  rest
}

// Otherwise a misspelled heading such as "annonymous" would read as a column of blanks.
fn check_no_column_missing(file: Str, names: [Text], columns: [Text], optional_columns: [Str]) {
  for column in columns {
    if not names.has(column) and not optional_columns.has(column) {
      fail Problem { file, line: none, message: "there's no column named {column}" }
    }
  }
}

// Moves to the next row, if there is one. A stray quote can also leave its row with too few cells,
// and it's the better thing to report, so a syntax error waits for that check.
fn next_row(file: Str, edit reader: csv.Reader) -> Bool {
  var syntax_error: csv.ParseError? = none
  has_row = reader.next() catch e {
    syntax_error = e
    false
  }

  check_no_rows_swallowed(file, reader.line, reader.row, reader.names.size)
  if syntax_error is some(e) { fail e }
  has_row
}

pub type Required = Text where not it.is_empty(), "can't be blank"

// Returns the position of the row that has each id, and refuses an id that's used twice.
pub fn positions_by_id<T>(file: Str, rows: [Row<T>], id_of: fn(T) -> Text) -> Map<Text, Size> {
  var positions = Map<Text, Size>()
  for position, row in rows {
    id = id_of(row.cells)
    if positions.get(id) is some(earlier) {
      message = "the id {id} is already used on line {rows[earlier].line}"
      fail Problem { file, line: row.line, message }
    }

    positions[id] = position
  }

  positions
}
