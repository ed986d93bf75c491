// A few donors, and short ways to write their records, for the other modules' tests.
import time
import ./directory { Directory, DonorId }
import ./records { Records }

pub fn sample_directory() -> Directory {
  directory.read(
    "id,name\nlee,The Lees\n",
    """
      id,name,kind,household
      ann,Ann Lee,person,lee
      bo,Bo Lee,person,lee
      cy,Cy Dunn,person,
      fund,Lee Family Fund,organization,
      acme,Acme,organization,
      """,
  )
}

pub fn read_records(rows: [Str]) -> Records {
  header = "id,date,kind,donor,amount,link,shared_with,anonymous"
  records.read("{header}\n{rows.join("\n")}", sample_directory())
}

pub fn donor(id: Str) -> DonorId {
  sample_directory().find_donor(id) else panic("no such donor")
}

pub fn day(text: Str) -> time.Date { time.Date.read(text) else panic("that isn't a date") }
