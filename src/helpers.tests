// A small appeal, and short ways to write its records, for the other modules' tests. The slow model
// in model.tests writes its own files.
import time
import ./appeal { Appeal, Files }
import ./directory { Directory, DonorId }
import ./policy { Counting }
import ./records { Records }
import ./sheet { Problem }

pub const columns = "id,date,kind,donor,amount,link,shared_with,anonymous"

pub fn gifts_csv(rows: [Str]) -> Text { "{columns}\n{rows.join("\n")}" }

const usual_counting = Counting { pledges: :promised, matches: :received }

// The appeal lasts one year. Friends start at 50, and Patrons at 1,000.
pub fn small_policy(
  year: Int = 2026,
  toward_goal: Counting = usual_counting,
  recognition: Counting = usual_counting,
  lapsed_since: Str? = none,
) -> Text {
  cutoff = if lapsed_since is some(date) { "\"lapsed_since\": \"{date}\"," } else { "" }
  """
    \{
      "name": "Fund",
      "starts": "{year}-01-01",
      "ends": "{year}-12-31",{cutoff}
      "goal": 5000,
      "toward_goal": {counting_json(toward_goal)},
      "recognition": {counting_json(recognition)},
      "tiers": [\{"name": "Patrons", "minimum": 1000}, \{"name": "Friends", "minimum": 50}]
    }
    """
}

fn counting_json(counting: Counting) -> Text {
  "\{\"pledges\": \"{counting.pledges.name}\", \"matches\": \"{counting.matches.name}\"}"
}

// Each person is a household of one.
pub fn small_appeal(gifts: Str, policy: Str = small_policy()) -> Files {
  donors = """
    id,name,kind,household
    ann,Ann,person,
    bo,Bo,person,
    cy,Cy,person,
    dee,Dee,person,
    fund,Family Fund,organization,
    acme,Acme,organization,
    """

  Files { policy, households: "id,name\n", donors, gifts: "{gifts}\n" }
}

// A households.csv, for tests that write their own donors.
pub const lees_and_dunns = "id,name\nlee,Ann and Bo Lee\ndunn,The Dunns\n"

// The small appeal as the functions below read it. Ann and Bo are the household `lee`, a promised
// match is recognized in full, and the lapsed list goes back to 2024.
fn with_the_lees(rows: [Str]) -> Files {
  recognition = Counting { pledges: :promised, matches: :promised }
  files = small_appeal(
    gifts_csv(rows),
    small_policy(recognition: recognition, lapsed_since: "2024-01-01"),
  )
  Files {
    ..files,
    households: "{files.households}lee,The Lees\n",
    donors: files.donors
      .replace("Ann,person,", "Ann,person,lee")
      .replace("Bo,person,", "Bo,person,lee"),
  }
}

pub fn read_appeal(rows: [Str]) -> Appeal { appeal.read(with_the_lees(rows)) }

pub fn sample_directory() -> Directory {
  files = with_the_lees([])
  directory.read(files.households, files.donors)
}

pub fn read_records(rows: [Str]) -> Records { records.read(gifts_csv(rows), sample_directory()) }

pub fn donor(id: Str) -> DonorId {
  sample_directory().find_donor(id) else panic("no such donor")
}

pub fn day(text: Str) -> time.Date { time.Date.read(text) else panic("that isn't a date") }

// Returns the mistake that `read` finds, as it's shown to the user, or else "accepted".
pub fn refusal<T>(read: fn() -> T fails Problem) -> Text {
  _ = read() catch e { return "{e}" }
  "accepted"
}
