// These tests run the real main on a simulated machine.
import server/scenarios { CommandResult, run_command, write_file }
import ./samples { one_day_log, staged_restoration, two_feeders }

fn with_tool(scene: fn()) {
  files = [("net.csv", two_feeders), ("log.csv", staged_restoration)]
  scenarios.run(main, autostart: false, files: files.map(x => (x.0, x.1.bytes)), scene)
}

fn printed(lines: Str) -> CommandResult { CommandResult { stdout: "{lines}\n" } }

fn refused(exit_code: u8, message: Str) -> CommandResult {
  CommandResult { exit_code, stderr: "reliability: {message}\n" }
}

test "outages lists who was out, and when" with scenarios {
  with_tool(() => {
    expect run_command("outages net.csv --log log.csv --shortest 5m") == printed("""
      section,feeder,customers,start,end,minutes
      A,F1,100,2026-03-01 10:00:00,2026-03-01 10:30:00,30.000
      B,F1,200,2026-03-01 10:00:00,2026-03-01 13:00:00,180.000
      C,F1,300,2026-03-01 10:00:00,2026-03-01 11:00:00,60.000
      """)
  })
}

test "several logs are merged, and times are shown in the zone" with scenarios {
  with_tool(() => {
    write_file("a.csv", one_day_log(["11:00,close,S2"]))
    write_file("b.csv", one_day_log(["16:00Z,open,S2"]))
    expect run_command(
      "outages net.csv --log a.csv --log b.csv --shortest 1s --zone America/Chicago"
    )
      == printed("""
        section,feeder,customers,start,end,minutes
        C,F1,300,2026-03-01 10:00:00-06:00,2026-03-01 11:00:00-06:00,60.000
        """)
  })
}

test "daily lists every day of the period" with scenarios {
  with_tool(() => {
    expect run_command(
      "daily net.csv --log log.csv --shortest 5m --from 2026-02-28 --to 2026-03-02"
    )
      == printed("""
        date,saidi,customer_interruptions,customer_minutes
        2026-02-28,0,0,0.000
        2026-03-01,57,600,57000.000
        2026-03-02,0,0,0.000
        """)
  })
}

test "a mistake in a file exits with 1, and one that can't be read with 2" with scenarios {
  with_tool(() => {
    write_file("bad.csv", one_day_log(["10:00,close,S2"]))
    expect run_command("outages net.csv --log bad.csv --shortest 5m")
      == refused(1, `bad.csv:2: "S2" is already closed`)
    expect run_command("outages net.csv --log gone.csv --shortest 5m")
      == refused(2, `"gone.csv": no such file or folder`)
  })
}

test "a mistake on the command line exits with 2" with scenarios {
  with_tool(() => {
    options = each("", "--shortest 5", "--shortest=-5m", "--shortest 5m --zone Mars/Olympus")
    outcome = run_command("outages net.csv --log log.csv {options}")
    expect outcome.exit_code == 2 and outcome.stdout == ""
  })
}
