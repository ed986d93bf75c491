// How the CSV files are read: their headings, their amounts and stray quotes.
import tasks
import server/scenarios
import ../appeal { Files }
import ../helpers { columns, lees_and_dunns, small_appeal }
import ../main { example, printed, printed_roll, refused, run_with }
import ../sheet

const anns_gift = "{columns}\ng,2026-02-01,gift,ann,6000,,,"

fn swallowed(commas: Int) -> Text {
  reason = "a cell has a line break and {commas} or more commas"
  "a stray quote may have swallowed rows, since {reason}"
}

test "long notes, padded amounts, an agent's two checks and any payer are accepted" with scenarios {
  gifts = [
    "{columns},notes",
    `g1,2026-02-01,gift,ann,100.0000,,,,"tables 1, 2, 3, 4, 5, 6, 7`,
    `and 8, by the door"`,
    `g2,2026-02-01,gift,acme,200.5,,bo,,""""`,
    `m1,2026-03-01,match,acme,200.50,g2,,,"a, b, c, d, e, f, g, h, i, j"`,
    "m2,2026-03-01,match_pledge,acme,100,g1,,,",
    "c1,2026-04-01,payment,ann,40,m2,,,",
  ]

  report = """
    Fund: progress
    2026-01-01 to 2026-12-31

                      Received  Outstanding  Committed  Toward goal
    Donors              300.50         0.00     300.50       300.50
    Employer matches    240.50        60.00     300.50       240.50
    Total               541.00        60.00     601.00       541.00

    [####....................................] 10%
    Goal 5,000.00: 4,459.00 to go
    """

  expect run_with(small_appeal(gifts.join("\n")), "progress fund") == printed(report)
}

test "columns whose headings look empty are ignored in all three files" with scenarios {
  files = Files {
    ..small_appeal("{columns}, , \ng,2026-02-01,gift,ann,6000,,,,,"),
    households: "id,name,\" \",\" \"\nlee,Ann and Bo Lee,,\n",
    donors: "id, ,name,kind,household, \nann,x,Ann Lee,person,lee,y\n",
  }

  expect run_with(files, "roll fund") == printed_roll("Patrons (1,000.00 and up)\n  Ann and Bo Lee")
}

test "a column that's read and repeated is named" with scenarios {
  files = Files { ..small_appeal(anns_gift), households: "id,name, , ,{each("name", " Name")}\n" }
  message = "two columns have the same name: name"
  expect run_with(files, "roll fund") == refused(1, message, "households.csv")
}

test "1.500 isn't read as 1.50" with scenarios {
  gifts = """
    {columns}
    g1,2026-02-01,gift,bo,25.00,,,
    g2,2026-02-01,gift,ann,1.500,,,
    """

  advice = "can't have three digits after the point, so write it like 1500 or 1.50"
  expect run_with(small_appeal(gifts), "progress fund") == refused(3, "amount: {advice}")
}

test "two ditto marks don't lose a gift" with scenarios {
  gifts = """
    {columns},notes
    g1,2026-02-01,gift,ann,100,,,,gala
    g2,2026-02-01,gift,bo,200,,,,"
    g3,2026-02-01,gift,cy,4000,,,,"
    """

  expect run_with(small_appeal(gifts), "progress fund") == refused(3, swallowed(8))
}

test "an unclosed quote and an inch mark don't lose a gift" with scenarios {
  gifts = """
    {columns},notes
    g1,2026-02-01,gift,ann,100,,,,"in memory of Al
    g2,2026-02-01,gift,bo,2000,,,,wants a plaque of 12"
    """

  expect run_with(small_appeal(gifts), "roll fund") == refused(2, swallowed(8))
}

test "ditto marks in donors.csv don't honor the Dunns for Ann's gift" with scenarios {
  donors = """
    id,name,address,kind,household
    bo,Bo Lee,1 High St,person,lee
    ann,Ann Lee,",person,lee
    cy,Cy Dunn,9 Low Rd,person,dunn
    di,Di Dunn,",person,dunn
    """

  files = Files { ..small_appeal(anns_gift), households: lees_and_dunns, donors }
  expect run_with(files, "roll fund") == refused(3, swallowed(4), "donors.csv")
}

test "ditto marks in households.csv don't honor the Dunns for Ann's gift" with scenarios {
  households = """
    id,town,name
    lee,",Ann and Bo Lee
    dunn,",The Dunns
    """

  donors = "id,name,kind,household\nann,Ann Lee,person,lee\nbo,Bo Lee,person,lee\n"
  files = Files { ..small_appeal(anns_gift), households, donors }
  expect run_with(files, "roll fund") == refused(2, swallowed(2), "households.csv")
}

test "stray quotes around names don't put an address on the roll" with scenarios {
  donors = """
    id,kind,household,name,address,phone
    ann,person,,"Ann Lee,1 High St,555-0101
    bo,person,,Bo Lee",9 Low Rd,555-0102
    """

  files = Files { ..small_appeal(anns_gift), donors }
  expect run_with(files, "roll fund") == refused(2, swallowed(5), "donors.csv")
}

// Changes one byte of the records, or truncates them there.
test "damaged input doesn't hang the program" (position: u16, new_byte: u8?) {
  var input = copy example.gifts.bytes
  index = Int(position) % input.size
  if new_byte is some(byte) { input[index] = byte } else { input.truncate(index) }
  files = Files { ..example, gifts: input.utf8_lossy() }

  _ = tasks.isolated(
    limits: tasks.Limits { cpu: :total(1s), memory: 1 << 28 },
    () => appeal.read(files).commitments.size catch sheet.Problem(_) { 0 },
  )
}

test "a mistake keeps its line below a blank line, and repeated and two-line headings"
    with scenarios {
  donors = [
    "",
    " , ,\"home\r\nphone\",ID,name,kind,household",
    ",,555,ann,Ann,person,",
    ",,556,bo,\u{200b},person,\r\n",
  ]

  gifts = "{columns}\ng1,2026-02-01,gift,ann,100,,,"
  files = Files { ..small_appeal(gifts), donors: donors.join("\r\n") }
  expect run_with(files, "roll fund") == refused(5, "name: can't be blank", "donors.csv")
}
