// A few donors, and short ways to write their records, for the other modules' tests.
import time
import ./appeal { Appeal, Files }
import ./directory { Directory, DonorId }
import ./records { Records }

const households_csv = "id,name\nlee,The Lees\n"

const donors_csv = """
  id,name,kind,household
  ann,Ann Lee,person,lee
  bo,Bo Lee,person,lee
  cy,Cy Dunn,person,
  fund,Lee Family Fund,organization,
  acme,Acme,organization,
  """

pub const policy_json = """
  \{
    "name": "Fund",
    "starts": "2026-01-01",
    "ends": "2026-12-31",
    "lapsed_since": "2024-01-01",
    "goal": 1000,
    "toward_goal": \{"pledges": "promised", "matches": "promised"},
    "recognition": \{"pledges": "promised", "matches": "promised"},
    "tiers": [\{"name": "Friends", "minimum": 100}, \{"name": "Patrons", "minimum": 1000}]
  }
  """

pub fn gifts_csv(rows: [Str]) -> Text {
  "id,date,kind,donor,amount,link,shared_with,anonymous\n{rows.join("\n")}"
}

pub fn sample_directory() -> Directory { directory.read(households_csv, donors_csv) }

pub fn read_records(rows: [Str]) -> Records { records.read(gifts_csv(rows), sample_directory()) }

pub fn read_appeal(rows: [Str]) -> Appeal {
  gifts = gifts_csv(rows)
  appeal.read(Files { policy: policy_json, households: households_csv, donors: donors_csv, gifts })
}

pub fn donor(id: Str) -> DonorId {
  sample_directory().find_donor(id) else panic("no such donor")
}

pub fn day(text: Str) -> time.Date { time.Date.read(text) else panic("that isn't a date") }
