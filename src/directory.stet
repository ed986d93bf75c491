// Who the donors are, and which household each belongs to.
import csv
import text_search
import unicode
import ./sheet { Problem, Required }

pub const households_file = "households.csv"
pub const donors_file = "donors.csv"

pub type DonorId = index of Directory.donors
pub type PartyId = index of Directory.parties

pub type Name { pub readonly text: Text, folded: Text, folded_sort_as: Text? }

// Puts lists in alphabetical order. Those who sort as the same word are in order of their names.
pub fn Name.sort_key(self) -> (Str, Str) { (@folded_sort_as else @folded, @folded) }

// A person or an organization.
pub data Donor { id: Text, name: Name, party: PartyId, is_person: Bool }

// Those who are recognized together: a household, or an organization that belongs to none. A person
// who belongs to none is a household of one.
pub data Party { id: Text, name: Name, is_household: Bool }

pub type Directory {
  pub readonly donors: List<Donor> = [],
  pub readonly parties: List<Party> = [],
  donor_positions: Map<Text, Size>,
}

pub fn Directory.find_donor(self, id: Str) -> DonorId? {
  DonorId.at(@donors, try @donor_positions.get(id))
}

type DonorKind = person | organization
data HouseholdRow { id: Required, name: NameCell, sort_as: Text? }
data DonorRow { id: DonorCode, name: NameCell, kind: DonorKind, household: Text?, sort_as: Text? }

type NameCell = Text where not tidy(it).is_empty(), "can't be blank"

// A record lists the donors who share it with semicolons between them.
type DonorCode = Required where not it.has(';'), "can't contain a semicolon"

HouseholdRow is csv.Csv
DonorRow is csv.Csv

pub fn read(households_text: Str, donors_text: Str) -> Directory {
  households = sheet.read_rows<HouseholdRow>(households_file, households_text, ["sort_as"])
  household_positions = sheet.positions_by_id(households_file, households, row => row.id)
  donors = sheet.read_rows<DonorRow>(donors_file, donors_text, ["sort_as"])
  var directory = Directory {
    parties: households.map(row => {
      Party { id: row.cells.id, name: name(row.cells.name, row.cells.sort_as), is_household: true }
    }),
    donor_positions: sheet.positions_by_id(donors_file, donors, row => row.id),
  }

  for row in donors {
    donor = row.cells
    donor_name = name(donor.name, donor.sort_as)
    is_person = donor.kind is :person
    position = if donor.household is some(household) {
      household_positions.get(household) else {
        message = "there's no household {household} in {households_file}"
        fail Problem { file: donors_file, line: row.line, message }
      }
    } else {
      alone = Party { id: donor.id, name: donor_name, is_household: is_person }
      directory.parties.push(alone)
      directory.parties.size - 1
    }

    party = PartyId.at(directory.parties, position)
    directory.donors.push(Donor { id: donor.id, name: donor_name, party, is_person })
  }

  directory
}

// Folding leaves out case and accents, so that Évora comes before Ewing, and Łoś before Lyons.
fn name(name_cell: Str, sort_as_cell: Str?) -> Name {
  text = tidy(name_cell)
  sort_as = tidy(sort_as_cell else "")
  Name {
    folded: text_search.fold(text),
    folded_sort_as: if sort_as.is_empty() { none } else { text_search.fold(sort_as) },
    text,
  }
}

const zero_width_space = "\u{200b}"

// Names are often pasted, along with line breaks and spaces that can't be seen.
fn tidy(cell: Str) -> Text { unicode.words(cell.replace(zero_width_space, "")).join(" ") }
