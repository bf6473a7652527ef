// The years that a log may have, and the zone that its times may need.
import server/scenarios { run_command, write_file }
import ../main { expect_refusal, printed, refused, with_tool }
import ../samples { one_day_log }
import ./expected { empty_months, fed_fault }

test "a log can run from 1980 to 2099, in local days" with scenarios {
  with_tool(() => {
    write_file(
      "log.csv",
      """
        time,action,name
        1980-01-01 00:00,open,S2
        1980-01-01 00:30,close,S2
        2099-12-31 23:00,open,CB2
        2100-01-01 05:59Z,close,CB2
        """,
    )
    expect run_command("outages net.csv --log log.csv --shortest 5m --zone America/Chicago")
      == printed(
        """
          section,feeder,customers,start,end,minutes
          C,F1,300,1980-01-01 00:00:00-06:00,1980-01-01 00:30:00-06:00,30.000
          D,F2,400,2099-12-31 23:00:00-06:00,2099-12-31 23:59:00-06:00,59.000
          """,
        empty_months(1438, "1980-02"),
      )
  })
}

test "the years are limited outside the period too, but only in the log" with scenarios {
  with_tool(() => {
    write_file("past.csv", "date,saidi\n1900-01-01,1\n1979-12-31,10\n9999-12-31,5")
    command = "report net.csv --log log.csv --history past.csv --multiple 2.5 --shortest 5m"
    expect run_command("{command} --from 2026-01-01 --to 9999-12-31").exit_code == 0
    expect run_command("outages net.csv --log log.csv --shortest 5m --from 0000-01-01").exit_code
      == 0

    write_file("log.csv", "time,action,name\n1979-12-31 23:59,open,S2\n2026-03-01 11:00,close,S2")
    expect run_command("{command} --from 2026-01-01 --to 2026-12-31")
      == refused(1, "log.csv:2: this time's local day isn't in a year from 1980 to 2099")
  })
}

test "an export's 9999-12-31 for \"not yet\" is refused by every command" with scenarios {
  with_tool(() => {
    write_file("log.csv", one_day_log(["10:00,open,S2"]) + "9999-12-31 23:59:59,close,S2")
    expect_refusal(
      "--log log.csv --to 2026-03-01 --zone America/Chicago",
      "log.csv:3: this time's local day isn't in a year from 1980 to 2099",
    )
  })
}

test "an outage's minutes leave out the hour that the clocks skip" with scenarios {
  with_tool(() => {
    write_file("log.csv", "time,action,name\n2026-03-08 01:30,fault,C\n2026-03-08 03:30,repair,C")
    command = "outages net.csv --log log.csv --shortest 5m --zone America/Chicago"
    expect run_command(command) == printed(
      """
        section,feeder,customers,start,end,minutes
        C,F1,300,2026-03-08 01:30:00-06:00,2026-03-08 03:30:00-05:00,60.000
        """,
      fed_fault(2),
    )
  })
}

test "a log that's all in UTC has no figures until it's given a zone" with scenarios {
  with_tool(() => {
    write_file(
      "log.csv",
      """
        time,action,name
        2026-03-01 23:00Z,open,S2
        2026-03-02 00:10Z,close,S2
        2026-03-02 01:00Z,open,S2
        2026-03-02 02:10Z,close,S2
        """,
    )
    expect_refusal(
      "--log log.csv",
      "log.csv:2: this time has an offset, so give --zone to say when midnight is",
    )

    inputs = "net.csv --log log.csv --shortest 5m"
    expect run_command("daily {inputs} --zone UTC") == printed("""
      date,saidi,customer_interruptions,customer_minutes
      2026-03-01,21,300,21000.000
      2026-03-02,21,300,21000.000
      """)
    expect run_command("daily {inputs} --zone America/Chicago") == printed("""
      date,saidi,customer_interruptions,customer_minutes
      2026-03-01,42,600,42000.000
      """)
  })
}
