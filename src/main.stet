// appeal REPORT FOLDER
//
// Reads an appeal's four files from the folder, and prints one report.
import cli
import io
import system
import ./appeal { Appeal, Files }
import ./directory
import ./policy
import ./records
import ./reports
import ./sheet

// Totals a charity appeal, and works out each donor's recognition. FOLDER holds policy.json,
// households.csv, donors.csv and gifts.csv.
type Command =
  | progress(folder: cli.File)           // cash received, promises outstanding and the goal
  | promises(folder: cli.File)           // each pledge or promised match that isn't fully paid
  | credit(folder: cli.File)             // what each donor has paid, owes and is recognized for
  | households(folder: cli.File)         // the new, renewed and lapsed households
  | roll(folder: cli.File, RollOptions)  // the public honor roll (--mark-renewed adds stars)
  | adjustments(folder: cli.File)        // refunds and write-offs, and the matches to check

data RollOptions {
  mark_renewed: Bool,  // star each household that also gave by name before this appeal
}

Command is cli.Cli
RollOptions is cli.Cli

fn load(folder: cli.File) -> Appeal {
  path = folder.path()
  appeal.read(Files {
    policy: io.read_text("{path}/{policy.file}"),
    households: io.read_text("{path}/{directory.households_file}"),
    donors: io.read_text("{path}/{directory.donors_file}"),
    gifts: io.read_text("{path}/{records.file}"),
  })
}

fn run(command: Command) -> Text {
  match command {
    :progress(folder) => reports.progress_report(load(folder))
    :promises(folder) => reports.promises_report(load(folder))
    :credit(folder) => reports.credit_report(load(folder))
    :households(folder) => reports.households_report(load(folder))
    :roll(folder, options) => reports.roll_report(load(folder), options.mark_renewed)
    :adjustments(folder) => reports.adjustments_report(load(folder))
  }
}

fn report_error(exit_code: u8, message: Str) -> u8 {
  io.report(exit_code, "appeal: {system.unquoted_line(message)}")
}

fn main() -> u8 {
  // No report is printed unless all four files were read and accepted.
  claim before io.with_stdout(_) { appeal.read returned _ }
  claim never uses Stdout except [io.with_stdout, cli.read, cli.report]

  command = cli.read<Command>("appeal") catch e { return cli.report(e) }
  output = run(command) catch e {
    return match e {
      sheet.Problem(problem) => report_error(1, "{problem}")
      io.Error(unreadable) => report_error(2, "{unreadable}")
    }
  }

  io.with_stdout(print => print(output)) catch e {
    return report_error(3, "the output is incomplete: {e}")
  }

  0
}
