// Generates the names in households.csv and donors.csv, and reads them back from the reports.
import ./appeal { Appeal, Files }
import ./helpers { gifts_csv, refusal, small_policy }
import ./reports

// Spellings that differ only in case and accents have the same rank in the alphabet.
table Spelling | text: Str | rank: Int {
  ann          | "Ann"     | 0
  loud_ann     | "ÁNN"     | 0
  ann_lee      | "Ann Lee" | 1
  bo           | "bo"      | 2
  eva          | "eva"     | 3
  accented_eva | "Éva"     | 3
  zoe          | "Zoe"     | 4
}

// A donor who gives 100. If they have a row in households.csv, it has the same id and cells.
data Giver { name: Text, sort_as: Text, has_household: Bool }

// Each giver's id is their position.
fn read_givers(givers: [Giver]) -> Appeal {
  var households = "id,name,sort_as\n", donors = "id,name,sort_as,kind,household\n"
  for id, giver in givers {
    cells = "{id},\"{giver.name}\",\"{giver.sort_as}\""
    if giver.has_household { households.add("{cells}\n") }
    donors.add("{cells},person,{if giver.has_household { "{id}" } else { "" }}\n")
  }

  rows = List.filled_by(givers.size, id => "{id},2026-02-01,gift,{id},100,,,")
  gifts = gifts_csv(rows.map(row => row[..]))
  appeal.read(Files { policy: small_policy(), households, donors, gifts })
}

fn names_on_roll(read: Appeal) -> List<Text> {
  reports.roll_report(read)
    .lines()
    .filter_map(line => line.strip_prefix("  ").map(name => "{name}"))
}

fn ids_in(report: Str) -> List<Int> { report.lines().filter_map(line => line.cut(' ').0.to_int()) }

test "every list is in order of sort_as, then of name, and then of the files" (
  drawn: List<(Spelling, Spelling?, Bool)>,
) {
  read = read_givers(drawn.map(((name, sort_as, has_household)) => {
    Giver { name: name.text, sort_as: sort_as?.text else "", has_household }
  }))

  ranks = drawn.map(((name, sort_as, _)) => ((sort_as else name).rank, name.rank))
  ids = List.filled_by(drawn.size, id => id)
  expect ids_in(reports.credit_report(read)) == ids.sorted_by(id => (ranks[id], id))

  // households.csv comes before the households of one.
  households = ids.sorted_by(id => (ranks[id], not drawn[id].2, id))
  expect ids_in(reports.households_report(read)) == households
  expect names_on_roll(read) == households.map(id => "{drawn[id].0.text}")
}

table Pasted  | text: Str {
  space       | " "
  tab         | "\t"
  line_feed   | "\n"
  return_key  | "\r"
  next_line   | "\u{85}"
  no_break    | "\u{a0}"
  separator   | "\u{2028}"
  ideographic | "\u{3000}"
  zero_width  | "\u{200b}"
}

// A cell has its words, each with something pasted before it, and something more at the end.
data Cell { words: List<(List<Pasted>, Spelling)>, end: List<Pasted> }

fn written(pasted: [Pasted]) -> Text { pasted.map(each => each.text).join("") }

fn Cell.as_pasted(self) -> Text {
  @words.map(((before, word)) => "{written(before)}{word.text}").join("") + written(@end)
}

fn Cell.as_meant(self) -> Text {
  var text = ""
  for at, (before, word) in @words {
    if at > 0 and before.any(each => each is not :zero_width) { text.add(" ") }
    text.add(word.text)
  }

  text
}

fn reports_with_names(givers: [Giver]) -> List<Text> {
  read = read_givers(givers)
  [reports.roll_report(read), reports.households_report(read), reports.credit_report(read)]
}

test "names are printed and sorted as they were meant, whatever spaces were pasted in" (
  drawn: List<(Cell, Cell, Bool)>,
) {
  named = drawn.filter(((name, _, _)) => not name.words.is_empty())
  pasted = named.map(((name, sort_as, has_household)) => {
    Giver { name: name.as_pasted(), sort_as: sort_as.as_pasted(), has_household }
  })

  meant = named.map(((name, sort_as, has_household)) => {
    Giver { name: name.as_meant(), sort_as: sort_as.as_meant(), has_household }
  })

  expect names_on_roll(read_givers(pasted)).sorted() == meant.map(giver => giver.name).sorted()
  expect reports_with_names(pasted) == reports_with_names(meant)
}

test "a name that's nothing but pasted spaces is refused as blank" (
  pasted: List<Pasted>,
  has_household: Bool,
) {
  givers = [Giver { name: written(pasted), sort_as: "", has_household }]
  expect refusal(() => read_givers(givers))
    == "{if has_household { "households" } else { "donors" }}.csv, line 2: name: can't be blank"
}

test "a character that isn't a space stays in a name, even one that can't be seen" {
  name = "A{each("\u{200c}", "\u{200d}", "\u{ad}", "\u{301}", "-")}B"
  expect names_on_roll(read_givers([Giver { name, sort_as: "", has_household: false }])) == [name]
}
