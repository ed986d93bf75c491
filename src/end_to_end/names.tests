// How names are sorted and printed, by examples and then on generated names.
import server/scenarios
import ../appeal { Appeal, Files }
import ../helpers { columns, gifts_csv, refusal, small_appeal, small_policy }
import ../main { example, printed_roll, run_with }
import ../reports

// A gift of 100 from each.
fn gifts_from(donors: [Str]) -> Text {
  "{columns}\n{donors.map(id => "{id},2026-02-01,gift,{id},100,,,").join("\n")}"
}

test "names with the same sort_as are in order of the names themselves" with scenarios {
  households = """
    id,name,sort_as
    z,Zoe and Tom Smith,Smith
    a,Ann and Bo Smith,Smith
    m,Max Smith,Smith
    """

  donors = """
    id,name,kind,household,sort_as
    zoe,Zoe Smith,person,z,
    ann,Ann Smith,person,a,
    max,Max Smith,person,m,
    eva,Éva Smith,person,,smith
    al,Al Young,person,,Young
    """

  tiers = """
    Friends (50.00 and up)
      Ann and Bo Smith
      Éva Smith
      Max Smith
      Zoe and Tom Smith
      Al Young
    """

  files = Files {
    ..small_appeal(gifts_from(["zoe", "ann", "max", "eva", "al"])),
    households,
    donors,
  }

  expect run_with(files, "roll fund") == printed_roll(tiers)
}

test "pasted line breaks and zero-width spaces don't reach the roll" with scenarios {
  households = "id,name\ndunn,\"Cy and \r\nDi Dunn\"\n"
  donors = """
    id,name,kind,household,sort_as
    ann,"Ann Lee\n",person,,
    bo,\u{200b}Bo,person,,
    cy,Cy Dunn,person,dunn,
    zed,Zed,person,,\u{200b}
    """

  files = Files { ..small_appeal(gifts_from(["ann", "bo", "cy", "zed"])), households, donors }
  tiers = "Friends (50.00 and up)\n  Ann Lee\n  Bo\n  Cy and Di Dunn\n  Zed"
  expect run_with(files, "roll fund") == printed_roll(tiers)
}

test "a name can't add lines to a report, or control the terminal" with scenarios {
  report = each("promises", "credit", "households", "roll", "roll --mark-renewed", "adjustments")
  adjusted = "20,2026-12-01,write_off,ann,1,7,,,\n21,2026-12-01,write_off,acme,1,12,,,\n"
  plain = Files { ..example, gifts: "{example.gifts}{adjusted}" }
  hostile = Files {
    ..plain,
    policy: example.policy.replace("Annual", `\n`).replace("Patr", `\u001b`),
    households: example.households.replace("Ann and Bo Lee", "\"A\nB\""),
    donors: example.donors.replace("Acme Tools", "\"Acme\n\u{1b}[2J\""),
  }

  output = run_with(hostile, "{report} fund").stdout
  expect output.lines().size == run_with(plain, "{report} fund").stdout.lines().size
  expect not output.contains("\u{1b}")
}

test "a name that was pasted with a direction mark is spelled right on the roll" with scenarios {
  files = Files {
    ..example,
    households: example.households.replace("Ann and Bo Lee", "כהן\u{200f}"),
  }

  expect run_with(files, "roll fund").stdout.contains("\n  כהן\n")
}

test "the roll shows each unprintable character just as the staff's tables do" {
  for code in u32(0)..0x3000 {
    c = Char.of(code) else continue
    if not c.is_unsafe_to_print() { continue }

    name = "Acme{c}Tools"
    escaped = "Acme" + `\u` + Int(c).hex(4) + "Tools"
    sample = appeal.read(Files {
      ..example,
      policy: example.policy.replace("Riverside", escaped).replace("Patrons", escaped),
      donors: example.donors.replace("Acme Tools", "\"{name}\""),
    })

    row = reports.credit_report(sample).lines().first_where(line => line.starts_with("acme"))
      else panic("Acme has a line")
    in_table = row.split_text("  ").filter(cell => not cell.is_empty())[1].trim()

    // It's in the title, a tier's heading and that tier's names. Only a name's spaces are tidied.
    printed = reports.roll_report(sample)
    if c.is_space() {
      expect in_table == "Acme Tools" and printed.count(in_table) == 1
      expect printed.count("Acme\u{fffd}Tools") == 2
    } else {
      expect printed.count(in_table) == 3
    }
  }
}

// Spellings that differ only in case and accents have the same rank in the alphabet.
table Spelling | text: Str | rank: Int {
  ann          | "Ann"     | 0
  loud_ann     | "ÁNN"     | 0
  ann_lee      | "Ann Lee" | 1
  bo           | "bo"      | 2
  eva          | "eva"     | 3
  accented_eva | "Éva"     | 3
  zoe          | "Zoe"     | 4
}

// A donor who gives 100. If they have a row in households.csv, it has the same id and cells.
data Giver { name: Text, sort_as: Text, has_household: Bool }

// Each giver's id is their position.
fn read_givers(givers: [Giver]) -> Appeal {
  var households = "id,name,sort_as\n", donors = "id,name,sort_as,kind,household\n"
  for id, giver in givers {
    cells = "{id},\"{giver.name}\",\"{giver.sort_as}\""
    if giver.has_household { households.add("{cells}\n") }
    donors.add("{cells},person,{if giver.has_household { "{id}" } else { "" }}\n")
  }

  rows = List.filled_by(givers.size, id => "{id},2026-02-01,gift,{id},100,,,")
  gifts = gifts_csv(rows.map(row => row[..]))
  appeal.read(Files { policy: small_policy(), households, donors, gifts })
}

fn names_on_roll(read: Appeal) -> List<Text> {
  reports.roll_report(read)
    .lines()
    .filter_map(line => line.strip_prefix("  ").map(name => "{name}"))
}

fn ids_in(report: Str) -> List<Int> { report.lines().filter_map(line => line.cut(' ').0.to_int()) }

test "every list is in order of sort_as, then of name, and then of the files" (
  drawn: List<(Spelling, Spelling?, Bool)>,
) {
  read = read_givers(drawn.map(((name, sort_as, has_household)) => {
    Giver { name: name.text, sort_as: sort_as?.text else "", has_household }
  }))

  ranks = drawn.map(((name, sort_as, _)) => ((sort_as else name).rank, name.rank))
  ids = List.filled_by(drawn.size, id => id)
  expect ids_in(reports.credit_report(read)) == ids.sorted_by(id => (ranks[id], id))

  // households.csv comes before the households of one.
  households = ids.sorted_by(id => (ranks[id], not drawn[id].2, id))
  expect ids_in(reports.households_report(read)) == households
  expect names_on_roll(read) == households.map(id => "{drawn[id].0.text}")
}

table Pasted  | text: Str {
  space       | " "
  tab         | "\t"
  line_feed   | "\n"
  return_key  | "\r"
  next_line   | "\u{85}"
  no_break    | "\u{a0}"
  separator   | "\u{2028}"
  ideographic | "\u{3000}"
  zero_width  | "\u{200b}"
}

// A cell has its words, each with something pasted before it, and something more at the end.
data Cell { words: List<(List<Pasted>, Spelling)>, end: List<Pasted> }

fn written(pasted: [Pasted]) -> Text { pasted.map(each => each.text).join("") }

fn Cell.as_pasted(self) -> Text {
  @words.map(((before, word)) => "{written(before)}{word.text}").join("") + written(@end)
}

fn Cell.as_meant(self) -> Text {
  var text = ""
  for at, (before, word) in @words {
    if at > 0 and before.any(each => each is not :zero_width) { text.add(" ") }
    text.add(word.text)
  }

  text
}

fn reports_with_names(givers: [Giver]) -> List<Text> {
  read = read_givers(givers)
  [reports.roll_report(read), reports.households_report(read), reports.credit_report(read)]
}

test "names are printed and sorted as they were meant, whatever spaces were pasted in" (
  drawn: List<(Cell, Cell, Bool)>,
) {
  named = drawn.filter(((name, _, _)) => not name.words.is_empty())
  pasted = named.map(((name, sort_as, has_household)) => {
    Giver { name: name.as_pasted(), sort_as: sort_as.as_pasted(), has_household }
  })

  meant = named.map(((name, sort_as, has_household)) => {
    Giver { name: name.as_meant(), sort_as: sort_as.as_meant(), has_household }
  })

  expect names_on_roll(read_givers(pasted)).sorted() == meant.map(giver => giver.name).sorted()
  expect reports_with_names(pasted) == reports_with_names(meant)
}

test "a name that's nothing but pasted spaces is refused as blank" (
  pasted: List<Pasted>,
  has_household: Bool,
) {
  givers = [Giver { name: written(pasted), sort_as: "", has_household }]
  expect refusal(() => read_givers(givers))
    == "{if has_household { "households" } else { "donors" }}.csv, line 2: name: can't be blank"
}

test "a character that isn't a space stays in a name, even one that can't be seen" {
  name = "A{each("\u{200c}", "\u{200d}", "\u{ad}", "\u{301}", "-")}B"
  expect names_on_roll(read_givers([Giver { name, sort_as: "", has_household: false }])) == [name]
}
