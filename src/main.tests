// Runs the real main on a simulated machine. The tests here are of its command line and exit codes,
// and those in end_to_end/ use the same helpers for each other subject.
import server/scenarios { CommandResult, run_command, start_command }

const example_policy: Str = embed "../example/policy.json"
const example_households: Str = embed "../example/households.csv"
const example_donors: Str = embed "../example/donors.csv"
const example_gifts: Str = embed "../example/gifts.csv"

pub const example = Files {
  policy: example_policy,
  households: example_households,
  donors: example_donors,
  gifts: example_gifts,
}

// Runs the scene on a machine that has the files in a folder called fund.
fn with_files(files: Files, scene: fn()) {
  scenarios.run(
    main,
    autostart: false,
    files: [
      ("fund/policy.json", files.policy),
      ("fund/households.csv", files.households),
      ("fund/donors.csv", files.donors),
      ("fund/gifts.csv", files.gifts),
    ],
    scene,
  )
}

pub fn run_with(files: Files, command: Str) -> CommandResult {
  var answer: CommandResult? = none
  with_files(files, () => { answer = run_command(command) })
  answer else panic("the scene ran")
}

pub fn printed(report: Str) -> CommandResult { CommandResult { stdout: "{report}\n" } }

pub fn printed_roll(tiers: Str) -> CommandResult {
  printed("Fund: honor roll\n2026-01-01 to 2026-12-31\n\n{tiers}")
}

pub fn refused(line: Int, message: Str, file: Str = "gifts.csv") -> CommandResult {
  CommandResult { exit_code: 1, stderr: "appeal: {file}, line {line}: {message}\n" }
}

test "a mistake in the records prints no report, and exits with 1" with scenarios {
  report = each("progress", "promises", "credit", "households", "roll", "adjustments")
  files = Files { ..example, gifts: "{example.gifts}20,2026-05-05,payment,eva,10,99,,,\n" }
  expect run_with(files, "{report} fund") == refused(21, "there's no record 99 to link to")
}

test "a missing file or a wrong command line exits with 2" with scenarios {
  expect run_with(example, "progress x")
    == CommandResult { exit_code: 2, stderr: "appeal: \"x/policy.json\": no such file or folder\n" }

  expect run_with(example, "totals fund").exit_code == 2
  expect run_with(example, "--help").stdout.contains("usage")
}

test "a reader that goes away ends the tool with 141" with scenarios {
  with_files(example, () => {
    process = start_command("progress fund")
    process.close_output()
    expect process.wait_for_exit(1m) == 141
  })
}
