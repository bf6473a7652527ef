// The warnings: first their order, and then each kind. Those of repeats are in overlaps.tests, and
// those of excluded causes in excluding.tests.
import server/scenarios { CommandResult, run_command, write_file }
import ../main { expect_warnings, printed, refused, run_every_command, with_tool, year_2026 }
import ../samples { one_day_log, staged_restoration, two_feeders }
import ./expected {
  closed_tie, empty_months, fed_fault, line_breaks, long_outages, skipped, took_nothing,
}

// Writes files that get every kind of warning but the empty period's. Returns a command that reads
// them, and the warnings of each stage: the network, the logs, the replay and the histories.
fn write_doubtful_files(last_saidi: Int = 10) -> (Text, List<Text>) {
  write_file("net.csv", two_feeders.replace("F2", "\"F2\n\""))
  write_file(
    "log.csv",
    """
      time,action,name
      2026-03-01 10:00,fault,C
      2026-03-20 10:00,repair,C
      2026-03-21 10:00,close,"T\n"
      """,
  )
  write_file("past.csv", "date,saidi\n2025-01-01,1\n2025-01-02,\"{last_saidi}\n\"")

  files = "net.csv --log log.csv --log log.csv --history past.csv --history past.csv"
  stages: List<Text> = [
    line_breaks(1, "net.csv:7"),
    line_breaks(1, "log.csv:4").repeat(2) + skipped("log.csv", "3 rows that repeat"),
    fed_fault(2)
      + closed_tie(4)
      + long_outages(1, "2026-03-01 10:00:00", "2026-03-20 10:00:00", "C")
      + empty_months(1, "2026-02")
      + took_nothing("tree"),
    line_breaks(1, "past.csv:3").repeat(2) + skipped("past.csv", "2 rows that repeat", "history"),
  ]

  ("report {files} --multiple 1 --shortest 5m --from 2026-02-01 --exclude tree", stages)
}

test "the warnings come in a fixed order" with scenarios {
  with_tool(() => {
    (command, stages) = write_doubtful_files()
    outcome = run_command(command)
    expect outcome.exit_code == 0 and outcome.stderr == stages.join("")
  })
}

test "a refusal follows the warnings of the earlier stages, and none of its own" with scenarios {
  with_tool(() => {
    (command, stages) = write_doubtful_files(last_saidi: 0)
    write_file("empty.csv", "")
    write_file("wrong.csv", one_day_log(["09:00,close,S2"]))
    write_file("unfinished.csv", "time,action,name\n2026-03-22 10:00,fault,C")

    expect run_command("{command} empty.csv")
      == refused(1, `empty.csv:1: the header has no column "kind"`)
    expect run_command("{command} --log gone.csv")
      == refused(2, `"gone.csv": no such file or folder`)
    expect run_command("{command} --log empty.csv")
      == refused(1, `empty.csv:1: the header has no column "time"`, after: stages[0])
    expect run_command("{command} --log wrong.csv")
      == refused(1, `wrong.csv:2: "S2" is already closed`, after: stages[..2].join(""))
    expect run_command("{command} --log unfinished.csv").stderr
      .starts_with(stages[..2].join("") + `reliability: "C" lost power on 2026-03-22`)
    expect run_command("{command} --history gone.csv")
      == refused(2, `"gone.csv": no such file or folder`, after: stages[..3].join(""))
    expect run_command("{command} --history empty.csv")
      == refused(1, `empty.csv:1: the header has no column "date"`, after: stages[..3].join(""))
    expect run_command(command).stderr
      .starts_with(stages.join("") + "reliability: the threshold needs at least 2 days")
  })
}

test "a warning goes to standard error, and doesn't stop the run" with scenarios {
  with_tool(() => {
    write_file("log.csv", one_day_log(["10:00,fault,C", "10:10,repair,C"]))
    expect run_command("daily net.csv --log log.csv --shortest 5m") == printed(
      "date,saidi,customer_interruptions,customer_minutes\n2026-03-01,3,300,3000.000",
      fed_fault(2),
    )
  })
}

test "a name can't split a warning, or hide what's printed after it" with scenarios {
  with_tool(() => {
    name = "\"C{each("\n", "\u{1b}[8m", "\r", "\u{202e}")}x\""
    write_file("net.csv", two_feeders.replace(",C,", ",{name},").replace(",C\n", ",{name}\n"))
    write_file("log.csv", one_day_log(["10:00,fault,{name}", "10:10,repair,{name}"]))
    others = if name.has('\n') or name.has('\r') {
      line_breaks(3, "net.csv:6") + line_breaks(2, "log.csv:2")
    } else {
      ""
    }

    outcome = run_command("daily net.csv --log log.csv --shortest 5m")
    expect outcome.stderr.starts_with(others)
    stderr = outcome.stderr.trim_prefix(others)
    expect stderr.starts_with(`reliability: warning: log.csv:2: the fault on "C`)
    expect not stderr.trim_suffix("\n").char_list().any(char => char.is_unsafe_to_print())
  })
}

test "ditto marks that swallow rows get a warning from every command" with scenarios {
  with_tool(() => {
    write_file(
      "log.csv",
      """
        time,action,name,cause,note
        2026-03-01 10:00,open,CB2,tree,"
        2026-03-01 11:00,close,CB2,,x
        2026-03-02 10:00,open,CB2,tree,"
        2026-03-02 12:00,close,CB2,,
        """,
    )
    expect run_command("outages net.csv --log log.csv --shortest 5m").stdout == """
      section,feeder,customers,start,end,minutes
      D,F2,400,2026-03-01 10:00:00,2026-03-02 12:00:00,1560.000

      """
    expect_warnings("--log log.csv", line_breaks(1, "log.csv:2"))
  })
}

test "a history's notes of two lines get one warning between them" with scenarios {
  with_tool(() => {
    write_file(
      "past.csv",
      """
        date,saidi,note
        2025-01-01,2,
        2025-01-02,20,"wind,\nthen ice"
        2025-01-03,5,"see\nabove"
        """,
    )
    outcome =
      run_command("report net.csv --log log.csv --history past.csv --multiple 2.5 --shortest 5m")
    expect outcome.exit_code == 0 and outcome.stderr == line_breaks(2, "past.csv:3")
    expect outcome.stdout.contains("SAIDI above 106.0865 minutes")
  })
}

table Note    | cell: Str        | has_break: Bool {
  empty       | ""               | false
  quoted      | `"a, ""b"""`     | false
  two_lines   | "\"a\nb\""       | true
  three_lines | "\"a\r\n\r\nb\"" | true
  old_mac     | "\"a\rb\""       | true
  only_break  | "\"\n\""         | true
}

// The cells that are put on either side of a row, and whether a blank row of two lines is above it.
data Notes { before: Note?, after: Note?, is_below_blank: Bool }

// Writes the file with two more columns, which are ignored, and returns the warning that it's due.
fn write_with_notes(name: Str, plain: Str, notes: [Notes]) -> Text {
  var text = "", lines = List<Int>()
  for at, row in plain.lines() {
    added = notes.get(at) else Notes { before: none, after: none, is_below_blank: false }
    (before, after) = (added.before else Note.empty, added.after else Note.empty)
    if added.is_below_blank { text.add(",\" \n\"\n") }
    if before.has_break or after.has_break { lines.push(text.count("\n") + 1) }
    text.add("{before.cell},{row},{after.cell}\n")
  }

  write_file(name, text)
  if lines.is_empty() { "" } else { line_breaks(lines.size, "{name}:{lines[0]}") }
}

test "any file with line breaks in its cells gets one warning each time, and the same figures" (
  notes: [List<Notes>; 3],
) with scenarios {
  with_tool(() => {
    past = "date,saidi\n2025-01-01,1\n2025-01-02,10"
    write_file("past.csv", past)
    files = "net.csv --log log.csv --log log.csv --history past.csv --history past.csv"
    command = "report {files} --multiple 1 --shortest 5m"
    stdout = run_command(command).stdout

    stderr = write_with_notes("net.csv", two_feeders, notes[0])
      + write_with_notes("log.csv", staged_restoration, notes[1]).repeat(2)
      + skipped("log.csv", "10 rows that repeat")
      + write_with_notes("past.csv", past, notes[2]).repeat(2)
      + skipped("past.csv", "2 rows that repeat", "history")
    expect run_command(command) == CommandResult { stdout, stderr }
  })
}

test "a tie that's left closed gets a warning from every command" with scenarios {
  with_tool(() => {
    write_file("log.csv", one_day_log(["08:00,close,T", "10:00,open,CB2", "14:00,close,CB2"]))
    expect run_command("outages net.csv --log log.csv --shortest 5m").stdout
      == "section,feeder,customers,start,end,minutes\n"
    expect_warnings("--log log.csv", closed_tie(2))
  })
}

test "very long outages get one warning from every command, and count in full" with scenarios {
  with_tool(() => {
    write_file(
      "log.csv",
      """
        time,action,name
        2026-03-01 10:00,open,S2
        2026-03-15 10:01,close,S2
        2026-04-01 08:00,open,CB2
        2026-05-01 09:00,close,CB2
        """,
    )
    [outages, daily, report] = run_every_command("--log log.csv {year_2026}")
    stderr = long_outages(2, "2026-04-01 08:00:00", "2026-05-01 09:00:00", "D")
      + empty_months(9, "2026-01")
    expect outages == printed(
      """
        section,feeder,customers,start,end,minutes
        C,F1,300,2026-03-01 10:00:00,2026-03-15 10:01:00,20161.000
        D,F2,400,2026-04-01 08:00:00,2026-05-01 09:00:00,43260.000
        """,
      stderr,
    )

    for outcome in [daily, report] {
      expect outcome.exit_code == 0 and outcome.stderr == stderr
      expect outcome.stdout.contains("17304")
    }
  })
}

test "a mistyped start that moves an outage out of the period gets a warning" with scenarios {
  with_tool(() => {
    write_file("log.csv", "time,action,name\n2025-03-01 10:00,open,S2\n2026-03-01 11:00,close,S2")
    expect run_command("outages net.csv --log log.csv --shortest 5m {year_2026}") == printed(
      "section,feeder,customers,start,end,minutes",
      long_outages(1, "2025-03-01 10:00:00", "2026-03-01 11:00:00", "C")
        + empty_months(11, "2026-01"),
    )
  })
}

test "a period with no events gets a warning from every command, and its zeros" with scenarios {
  with_tool(() => {
    [outages, daily, report] = run_every_command("--log log.csv --from 2027-03-01 --to 2027-03-02")
    stderr = "reliability: warning: the log has no events in the period, 2027-03-01 to 2027-03-02\n"
    expect outages == printed("section,feeder,customers,start,end,minutes", stderr)
    expect daily == printed(
      """
        date,saidi,customer_interruptions,customer_minutes
        2027-03-01,0,0,0.000
        2027-03-02,0,0,0.000
        """,
      stderr,
    )

    expect report.exit_code == 0 and report.stderr == stderr
    expect report.stdout.contains("With major event days     0.0000  0.0000    n/a")
  })
}

test "a month that's left out gets a warning from every command" with scenarios {
  with_tool(() => {
    write_file("jan.csv", "time,action,name\n2026-01-20 10:00,open,CB2\n2026-01-20 11:00,close,CB2")
    write_file("mar.csv", "time,action,name\n2026-03-05 14:00,open,S2\n2026-03-05 14:20,close,S2")
    logs = "--log jan.csv --log mar.csv"
    expect run_command("outages net.csv {logs} --shortest 5m").stdout == """
      section,feeder,customers,start,end,minutes
      D,F2,400,2026-01-20 10:00:00,2026-01-20 11:00:00,60.000
      C,F1,300,2026-03-05 14:00:00,2026-03-05 14:20:00,20.000

      """
    expect_warnings(logs, empty_months(1, "2026-02"))
  })
}

test "months go by local days, and have to be wholly in the period" with scenarios {
  with_tool(() => {
    write_file("log.csv", one_day_log(["03:00:00Z,open,CB2", "03:30:00Z,close,CB2"]))
    options = "--log log.csv --zone America/Chicago --from 2026-01-02 --to 2026-04-29"
    expect run_command("outages net.csv {options} --shortest 5m").stdout == """
      section,feeder,customers,start,end,minutes
      D,F2,400,2026-02-28 21:00:00-06:00,2026-02-28 21:30:00-06:00,30.000

      """
    expect_warnings(options, empty_months(1, "2026-03"))
  })
}
