// Turns the cells of gifts.csv into records.
part of records

data GiftRow {
  id: Required,
  date: time.Date,
  kind: Kind,
  donor: Required,
  amount: Positive,
  link: Text?,
  shared_with: Text,
  anonymous: Text,
}

GiftRow is csv.Csv

// The cells are checked first, then the ids, then each row's donors and `anonymous`, and last that
// each link names a record. Nothing is taken back yet.
fn records_as_entered(text: Str, directory: Directory) -> List<Record> {
  claim if succeeds {
    every record in result { record.left == record.amount }
  }

  rows = sheet.map_rows<GiftRow>(file, text, [], row => {
    check_amount(row)
    row.decode<GiftRow>()
  })

  positions = sheet.positions_by_id(file, rows, row => row.id)
  var all = rows.map(row => unlinked_record(row, directory))

  // A link may name a later row.
  for position, row in rows {
    link = row.cells.link else continue
    target = positions.get(link) else fail problem(row.line, "there's no record {link} to link to")
    all[position].link = RecordId(target)
  }

  all
}

// Someone who writes 1.500 may mean 1,500. Once it's a number, it can't be told from 1.50.
fn check_amount(row: sheet.WrittenRow) {
  amount = row.cell("amount") else panic("the file has every column")
  if amount.trim().cut('.').1 is some(places)
      and places.size == 3
      and places.bytes.all(byte => byte.is_digit()) {
    advice = "so write it like 1500 or 1.50"
    fail problem(row.line(), "amount: can't have three digits after the point, {advice}")
  }
}

fn unlinked_record(row: Row<GiftRow>, directory: Directory) -> Record {
  claim if succeeds { result.left == result.amount }

  cells = row.cells
  sharers = cells.shared_with.split(';').map(id => id.trim()).filter(id => not id.is_empty())
  Record {
    id: cells.id,
    line: row.line,
    date: cells.date,
    kind: cells.kind,
    donor: known_donor(cells.donor, directory, row.line),
    amount: cells.amount,
    left: cells.amount,
    link: none,
    shared_with: sharers.map(id => known_donor(id, directory, row.line)),
    is_anonymous: yes_or_no(cells.anonymous.lower_ascii())
      else fail problem(row.line, "anonymous: must be yes, no or blank"),
  }
}

fn known_donor(id: Str, directory: Directory, line: Int) -> DonorId {
  directory.find_donor(id) else fail problem(line, "there's no donor {id} in {donors_file}")
}

table yes_or_no(word: Str) -> Bool? {
  "yes"      => true
  "no" or "" => false
  else       => none
}
