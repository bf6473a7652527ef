// Runs the real main on a simulated machine. The tests that do so are in end_to_end/, which has a
// file for each subject.
import server/scenarios { CommandResult, run_command, write_file }
import ./samples { staged_restoration, two_feeders }

// The machine begins with a network, a log and a history, which a test may write over.
pub fn with_tool(scene: fn()) {
  past = "date,saidi\n2025-01-01,1\n2025-01-02,0\n2025-01-03,10\n2025-01-04,100"
  files = [("net.csv", two_feeders), ("log.csv", staged_restoration), ("past.csv", past)]
  scenarios.run(main, autostart: false, files: files.map(x => (x.0, x.1.bytes)), scene)
}

pub fn printed(lines: Str, stderr: Str = "") -> CommandResult {
  CommandResult { stdout: "{lines}\n", stderr }
}

// `after` has the warnings that come before the message.
pub fn refused(exit_code: u8, message: Str, after: Str = "") -> CommandResult {
  CommandResult { exit_code, stderr: "{after}reliability: {message}\n" }
}

// Runs outages, daily and report on net.csv, with these options.
pub fn run_every_command(options: Str) -> [CommandResult; 3] {
  inputs = "net.csv --shortest 5m {options}"
  [
    run_command("outages {inputs}"),
    run_command("daily {inputs}"),
    run_command("report {inputs} --history past.csv --multiple 1"),
  ]
}

// Expects every command to succeed, with just those warnings.
pub fn expect_warnings(options: Str, stderr: Str) {
  for outcome in run_every_command(options) {
    expect outcome.exit_code == 0 and outcome.stderr == stderr
  }
}

// Expects every command to refuse the files, with just that message.
pub fn expect_refusal(options: Str, message: Str) {
  for outcome in run_every_command(options) { expect outcome == refused(1, message) }
}

// After the staged restoration, a storm takes out everyone late on March 2, and they're back the
// next morning. D then loses power again, on a day that isn't major.
pub fn write_storm() {
  write_file(
    "storm.csv",
    """
      time,action,name
      2026-03-02 23:00,fault,North
      2026-03-02 23:00,fault,South
      2026-03-03 04:00,repair,North
      2026-03-03 04:00,repair,South
      2026-03-03 09:00,open,CB2
      2026-03-03 09:10,close,CB2
      """,
  )
}

pub fn write_year_with_causes() {
  write_file(
    "log.csv",
    """
      time,action,name,cause
      2026-02-10 09:00,open,S2,planned
      2026-02-10 11:00,close,S2,
      2026-03-01 10:00,fault,B,tree
      2026-03-01 10:00,open,CB1,
      2026-03-01 10:20,open,S1,
      2026-03-01 10:30,close,CB1,
      2026-03-01 10:45,open,S2,
      2026-03-01 11:00,close,T,
      2026-03-01 12:50,repair,B,
      2026-03-01 13:00,close,S1,
      2026-03-01 13:10,close,S2,
      2026-03-01 13:11,open,T,
      2026-05-12 08:00:00,open,CB2,lightning
      2026-05-12 08:00:20,close,CB2,
      2026-06-01 12:00,open,CB2,animal
      2026-06-01 13:30,close,CB2,
      2026-07-19 20:00,fault,C,tree
      2026-07-19 20:00,open,S2,
      2026-07-19 21:00,repair,C,
      2026-07-19 21:00,close,S2,
      2026-07-19 22:00,fault,South,supply
      2026-07-20 04:00,repair,South,
      """,
  )
  write_file(
    "past.csv",
    """
      date,saidi
      2025-01-14,12
      2025-02-03,0
      2025-04-22,3.5
      2025-06-09,48
      2025-08-30,9
      2025-11-17,21
      """,
  )
}

pub const year_2026 = "--from 2026-01-01 --to 2026-12-31"

pub const year_report =
  "report net.csv --log log.csv --shortest 5m --history past.csv --multiple 2.5 {year_2026}"
