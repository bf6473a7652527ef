// The options, and the exit codes for mistakes.
import server/scenarios { run_command, write_file }
import ../main { printed, refused, run_every_command, with_tool }
import ../samples { one_day_log }

test "a mistake in a file exits with 1, and one that can't be read with 2" with scenarios {
  with_tool(() => {
    write_file("bad.csv", one_day_log(["10:00,close,S2"]))
    expect run_command("outages net.csv --log bad.csv --shortest 5m")
      == refused(1, `bad.csv:2: "S2" is already closed`)
    expect run_command("outages net.csv --log gone.csv --shortest 5m")
      == refused(2, `"gone.csv": no such file or folder`)
  })
}

test "a mistake on the command line exits with 2" with scenarios {
  with_tool(() => {
    options = each("", "--shortest 5", "--shortest=-5m", "--shortest 5m --zone Mars/Olympus")
    outcome = run_command("outages net.csv --log log.csv {options}")
    expect outcome.exit_code == 2 and outcome.stdout == ""
  })
}

test "--from after --to is a wrong option, and not a mistake in the files" with scenarios {
  with_tool(() => {
    expect run_command(
      "daily net.csv --log log.csv --shortest 5m --from 2026-03-02 --to 2026-03-01"
    ) == refused(2, "--from is after --to (see --help)")
  })
}

test "with good files, any period either works or is a wrong option" with scenarios {
  with_tool(() => {
    days = ["2026-02-28", "2026-03-01", "2026-03-09"]
    (from, to) = (each(0..3), each(0..3))
    for outcome in run_every_command("--log log.csv --from {days[from]} --to {days[to]}") {
      expect outcome.exit_code == if from <= to { 0 } else { 2 }
    }
  })
}

test "adding a microsecond to --shortest leaves out an outage of exactly that long" with scenarios {
  with_tool(() => {
    log = one_day_log([
      "10:00,open,S2", "10:05,close,S2", "11:00,open,S2", "11:05:00.000001,close,S2",
    ])
    write_file("log.csv", log)
    expect run_command("outages net.csv --log log.csv --shortest 5m1us") == printed("""
      section,feeder,customers,start,end,minutes
      C,F1,300,2026-03-01 11:00:00,2026-03-01 11:05:00.000001,5.000
      """)
  })
}

test "daily refuses --by-cause" with scenarios {
  with_tool(() => {
    expect run_command("daily net.csv --log log.csv --shortest 5m --by-cause")
      == refused(2, "daily doesn't take --by-cause (see --help)")
  })
}
