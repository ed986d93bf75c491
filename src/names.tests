// Generates the names in households.csv and donors.csv, and reads them back from the reports.
import ./appeal { Appeal, Files }
import ./helpers { gifts_csv, policy_json }
import ./reports

// Spellings that differ only in case and accents have the same rank in the alphabet.
table Spelling | text: Str | rank: Int {
  ann          | "Ann"     | 0
  loud_ann     | "ÁNN"     | 0
  ann_lee      | "Ann Lee" | 1
  bo           | "bo"      | 2
  eva          | "eva"     | 3
  accented_eva | "Éva"     | 3
  zoe          | "Zoe"     | 4
}

// A donor who gives 100. If they have a row in households.csv, it has the same id and cells.
data Giver { name: Text, sort_as: Text, has_household: Bool }

// Each giver's id is their position.
fn read_givers(givers: [Giver]) -> Appeal {
  var households = "id,name,sort_as\n", donors = "id,name,sort_as,kind,household\n"
  for id, giver in givers {
    cells = "{id},\"{giver.name}\",\"{giver.sort_as}\""
    if giver.has_household { households.add("{cells}\n") }
    donors.add("{cells},person,{if giver.has_household { "{id}" } else { "" }}\n")
  }

  rows = List.filled_by(givers.size, id => "{id},2026-02-01,gift,{id},100,,,")
  gifts = gifts_csv(rows.map(row => row[..]))
  appeal.read(Files { policy: policy_json, households, donors, gifts })
}

fn names_on_roll(read: Appeal) -> List<Text> {
  reports.roll_report(read)
    .lines()
    .filter_map(line => line.strip_prefix("  ").map(name => "{name}"))
}

fn ids_in(report: Str) -> List<Int> { report.lines().filter_map(line => line.cut(' ').0.to_int()) }

test "every list is in order of sort_as, then of name, and then of the files" (
  drawn: List<(Spelling, Spelling?, Bool)>,
) {
  read = read_givers(drawn.map(((name, sort_as, has_household)) => {
    Giver { name: name.text, sort_as: sort_as?.text else "", has_household }
  }))

  ranks = drawn.map(((name, sort_as, _)) => ((sort_as else name).rank, name.rank))
  ids = List.filled_by(drawn.size, id => id)
  expect ids_in(reports.credit_report(read)) == ids.sorted_by(id => (ranks[id], id))

  // households.csv comes before the households of one.
  households = ids.sorted_by(id => (ranks[id], not drawn[id].2, id))
  expect ids_in(reports.households_report(read)) == households
  expect names_on_roll(read) == households.map(id => "{drawn[id].0.text}")
}
