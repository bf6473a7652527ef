// Files that overlap: first logs, then the causes on their repeats, and then histories.
import server/scenarios { CommandResult, run_command, write_file }
import ../main { printed, refused, with_tool, write_year_with_causes, year_report }
import ../samples { log_with_causes, one_day_log }
import ./expected { empty_months, skipped }

// Both logs have the whole of the outage at the month's end.
fn write_march_and_april() {
  overlap = """
    2026-03-31 23:00,fault,B
    2026-03-31 23:00,open,CB1
    2026-03-31 23:20,open,S1
    2026-03-31 23:30,close,CB1
    2026-04-01 01:00,repair,B
    2026-04-01 01:10,close,S1
    """
  write_file(
    "march.csv",
    "time,action,name\n2026-03-30 09:00,open,CB2\n2026-03-30 09:45,close,CB2\n{overlap}",
  )
  write_file(
    "april.csv",
    "time,action,name\n{overlap}\n2026-04-02 14:00,open,S2\n2026-04-02 14:20,close,S2",
  )
}

// These overlap by three days, and together are the past.csv of write_year_with_causes.
fn write_overlapping_histories() {
  overlap = "2025-02-03,0\n2025-04-22,3.5\n2025-06-09,48\n"
  write_file("early.csv", "date,saidi\n2025-01-14,12\n{overlap}")
  write_file("late.csv", "date,saidi\n{overlap}2025-08-30,9\n2025-11-17,21\n")
}

test "an outage that two logs have is listed once" with scenarios {
  with_tool(() => {
    write_march_and_april()
    expect run_command("outages net.csv --log march.csv --log april.csv --shortest 5m") == printed(
      """
        section,feeder,customers,start,end,minutes
        D,F2,400,2026-03-30 09:00:00,2026-03-30 09:45:00,45.000
        A,F1,100,2026-03-31 23:00:00,2026-03-31 23:30:00,30.000
        B,F1,200,2026-03-31 23:00:00,2026-04-01 01:10:00,130.000
        C,F1,300,2026-03-31 23:00:00,2026-04-01 01:10:00,130.000
        C,F1,300,2026-04-02 14:00:00,2026-04-02 14:20:00,20.000
        """,
      skipped("april.csv", "6 rows that repeat"),
    )
  })
}

test "a log that's given twice is all repeats, which are counted in any period" with scenarios {
  with_tool(() => {
    write_march_and_april()
    command = "daily net.csv --log april.csv --log march.csv --log april.csv --shortest 5m"
    stderr = skipped("march.csv", "6 rows that repeat") + skipped("april.csv", "8 rows that repeat")
    expect run_command(command) == printed(
      """
        date,saidi,customer_interruptions,customer_minutes
        2026-03-30,18,400,18000.000
        2026-03-31,68,600,68000.000
        2026-04-01,0,0,0.000
        2026-04-02,6,300,6000.000
        """,
      stderr,
    )

    expect run_command("{command} --to 2026-03-30").stderr == stderr
  })
}

test "a repeat's time can be written another way" with scenarios {
  with_tool(() => {
    write_file(
      "local.csv",
      "time,action,name\n2026-06-01 10:00,open,CB2\n2026-06-01 10:30,close,CB2",
    )
    write_file(
      "utc.csv",
      """
        name,time,action
        CB2,2026-06-01T15:00:00Z,OPEN
        CB2,2026-06-01T15:30:00.000Z,Close
        S2,2026-06-01T17:00:00Z,open
        S2,2026-06-01T17:10:00Z,close
        """,
    )
    expect run_command(
      "outages net.csv --log local.csv --log utc.csv --shortest 5m --zone America/Chicago"
    )
      == printed(
        """
          section,feeder,customers,start,end,minutes
          D,F2,400,2026-06-01 10:00:00-05:00,2026-06-01 10:30:00-05:00,30.000
          C,F1,300,2026-06-01 12:00:00-05:00,2026-06-01 12:10:00-05:00,10.000
          """,
        skipped("utc.csv", "2 rows that repeat"),
      )
  })
}

test "two faults at one time stay two, and each needs its repair" with scenarios {
  with_tool(() => {
    trip: List<Str> = ["10:00,fault,C", "10:00,open,S2"]
    write_file("a.csv", one_day_log(trip))
    write_file("b.csv", one_day_log(trip))
    write_file(
      "c.csv",
      one_day_log(trip + ["10:00,fault,C", "11:00,repair,C", "12:00,repair,C", "12:05,close,S2"]),
    )
    expect run_command("outages net.csv --log a.csv --log b.csv --log c.csv --shortest 5m")
      == printed(
        """
          section,feeder,customers,start,end,minutes
          C,F1,300,2026-03-01 10:00:00,2026-03-01 12:05:00,125.000
          """,
        skipped("b.csv", "2 rows that repeat") + skipped("c.csv", "2 rows that repeat"),
      )
  })
}

test "an extra row can still get the logs refused, after the warning of repeats" with scenarios {
  with_tool(() => {
    write_file("a.csv", one_day_log(["10:00,open,CB2", "11:00,close,CB2"]))
    write_file("b.csv", one_day_log(["10:00,open,CB2", "10:00,open,CB2", "11:00,close,CB2"]))
    expect run_command("outages net.csv --log a.csv --log b.csv --shortest 5m")
      == refused(1, `b.csv:3: "CB2" is already open`, after: skipped("b.csv", "2 rows that repeat"))
  })
}

test "an outage that neither log ends is refused, after the warning of repeats" with scenarios {
  with_tool(() => {
    write_file("a.csv", one_day_log(["10:00,open,CB2", "11:00,close,CB2"]))
    write_file("b.csv", one_day_log(["11:00,close,CB2"]) + "2026-03-02 09:00,open,S2")
    expect run_command("daily net.csv --log a.csv --log b.csv --shortest 5m") == refused(
      1,
      `"C" lost power on 2026-03-02 and is still out where the log ends: add its restoration, `
        + "or end the period before that day with --to",
      after: skipped("b.csv", "1 row that repeats"),
    )
  })
}

test "logs that are split by source take a shared time's rows in their own order" with scenarios {
  with_tool(() => {
    write_file("faults.csv", log_with_causes(["10:00,fault,B,tree", "11:00,repair,B,"]))
    write_file("switching.csv", log_with_causes(["10:00,open,CB1,planned", "11:00,close,CB1,"]))
    (logs, cause) = each(
      ("--log faults.csv --log switching.csv", "tree"),
      ("--log switching.csv --log faults.csv", "planned"),
    )
    expect run_command("outages net.csv {logs} --shortest 5m --by-cause") == printed("""
      section,feeder,customers,start,end,minutes,cause
      A,F1,100,2026-03-01 10:00:00,2026-03-01 11:00:00,60.000,planned
      B,F1,200,2026-03-01 10:00:00,2026-03-01 11:00:00,60.000,{cause}
      C,F1,300,2026-03-01 10:00:00,2026-03-01 11:00:00,60.000,{cause}
      """)
  })
}

test "logs that disagree about a cause give no figures by cause" with scenarios {
  with_tool(() => {
    write_file("a.csv", log_with_causes(["10:00,open,S2,planned", "11:00,close,S2,crew"]))
    write_file("b.csv", log_with_causes(["11:00,close,S2,remote", "10:00,open,S2,animal"]))
    command = "outages net.csv --log a.csv --log b.csv --shortest 5m"
    expect run_command("{command} {each("--by-cause", "--exclude planned")}")
      == refused(1, "b.csv:3: this repeats a.csv:2, but has a different cause")
    expect run_command(command) == printed(
      """
        section,feeder,customers,start,end,minutes
        C,F1,300,2026-03-01 10:00:00,2026-03-01 11:00:00,60.000
        """,
      skipped("b.csv", "2 rows that repeat"),
    )
  })
}

test "a cause that's filled in by a later export is excluded, in either order" with scenarios {
  with_tool(() => {
    log = "time,action,name,cause\n2026-01-31 10:00,open,CB1,planned\n2026-01-31 12:00,close,CB1,"
    write_file("jan.csv", log.replace("planned", ""))
    write_file("feb.csv", log)
    (first, second) = each(("jan.csv", "feb.csv"), ("feb.csv", "jan.csv"))
    expect run_command("daily net.csv --log {first} --log {second} --shortest 5m --exclude planned")
      == printed(
        """
          date,saidi,customer_interruptions,customer_minutes
          2026-01-31,0,0,0.000
          """,
        skipped(second, "2 rows that repeat"),
      )
  })
}

test "a repeat gives its cause to a log with no such column, and so to its trip" with scenarios {
  with_tool(() => {
    write_file("a.csv", one_day_log(["10:00,fault,B", "10:00,open,CB1"]))
    write_file("b.csv", log_with_causes([
      "10:00,fault,B,Tree", "10:00,open,CB1,", "11:00,repair,B,", "11:10,close,CB1,",
    ]))
    expect run_command("outages net.csv --log a.csv --log b.csv --shortest 5m --by-cause")
      == printed(
        """
          section,feeder,customers,start,end,minutes,cause
          A,F1,100,2026-03-01 10:00:00,2026-03-01 11:10:00,70.000,tree
          B,F1,200,2026-03-01 10:00:00,2026-03-01 11:10:00,70.000,tree
          C,F1,300,2026-03-01 10:00:00,2026-03-01 11:10:00,70.000,tree
          """,
        skipped("b.csv", "2 rows that repeat"),
      )
  })
}

test "a cause that was filled in can't be contradicted, even after a blank" with scenarios {
  with_tool(() => {
    for (name, cause) in [("a", ""), ("b", "planned"), ("c", ""), ("d", "tree")] {
      write_file("{name}.csv", log_with_causes(["10:00,open,CB1,{cause}", "12:00,close,CB1,"]))
    }

    logs = "--log a.csv --log b.csv --log c.csv --log d.csv"
    expect run_command("outages net.csv {logs} --shortest 5m --by-cause")
      == refused(1, "d.csv:2: this repeats b.csv:2, but has a different cause")
  })
}

test "histories that overlap give the report of the whole, and a warning" with scenarios {
  with_tool(() => {
    write_year_with_causes()
    write_overlapping_histories()
    (first, second) = each(("early.csv", "late.csv"), ("late.csv", "early.csv"))
    expect run_command(year_report.replace("past.csv", "{first} --history {second}"))
      == CommandResult {
        stdout: run_command(year_report).stdout,
        stderr: empty_months(7, "2026-01") + skipped(second, "3 rows that repeat", "history"),
      }
  })
}

test "histories that disagree about a day give no report" with scenarios {
  with_tool(() => {
    write_file("early.csv", "date,saidi\n2025-01-01,24\n2025-01-02,24")
    write_file("late.csv", "date,saidi\n2025-01-02,25\n2025-01-03,7")
    files = "net.csv --log log.csv --history early.csv --history late.csv"
    expect run_command("report {files} --multiple 2.5 --shortest 5m")
      == refused(1, "late.csv:2: the SAIDI for 2025-01-02 is 25 here, but 24 at early.csv:3")
  })
}

test "a history that's given twice gets its warning even if it's too short" with scenarios {
  with_tool(() => {
    write_file("past.csv", "date,saidi\n2025-01-01,1\n2030-01-01,1")
    outcome = run_command("{year_report} --history past.csv")
    expect outcome.exit_code == 1 and outcome.stdout == ""
    expect outcome.stderr.starts_with(
      empty_months(11, "2026-01") + skipped("past.csv", "2 rows that repeat", "history")
    )
  })
}

test "a date that's in one history twice is refused" with scenarios {
  with_tool(() => {
    write_file("past.csv", "date,saidi\n2025-06-09,48\n2025-08-30,9\n2025-06-09,48\n")
    expect run_command(year_report) == refused(
      1,
      "past.csv:4: the history already has 2025-06-09",
      after: empty_months(11, "2026-01"),
    )
  })
}

test "logs and histories can both overlap, with causes" with scenarios {
  with_tool(() => {
    write_overlapping_histories()
    storm = "2026-07-19 22:00,fault,North,Wind\n2026-07-20 03:00,repair,North,"
    write_file(
      "summer.csv",
      """
        time,action,name,cause
        2026-06-02 08:00,open,CB2,planned
        2026-06-02 09:00,close,CB2,
        {storm}
        """,
    )
    write_file(
      "autumn.csv",
      """
        time,action,name,cause
        {storm}
        2026-10-05 12:00,fault,C,animal
        2026-10-05 12:00,open,S2,
        2026-10-05 12:40,repair,C,
        2026-10-05 12:50,close,S2,
        """,
    )
    files = "--log summer.csv --log autumn.csv --history early.csv --history late.csv"
    expect run_command("report net.csv {files} --multiple 2.5 --shortest 5m --by-cause") == printed(
      """
        Period            2026-06-02 to 2026-10-05
        Customers served  1,000
        Shortest outage   5m0s
        Major event day   SAIDI above 149.4105 minutes
                          = exp(2.5701 + 2.5 * 0.9746), from 5 past days above zero

        Whole system               SAIFI     SAIDI   CAIDI  Customer interruptions  Customer minutes
        With major event days     1.3000  219.0000  168.46                   1,300         219,000.0
        Without major event days  0.7000   39.0000   55.71                     700          39,000.0

        Major event days   SAIFI     SAIDI   CAIDI  Customer interruptions  Customer minutes
        2026-07-19        0.6000  180.0000  300.00                     600         180,000.0

        By feeder, with and without major event days
                             With      With    With  Without  Without  Without
        Feeder  Customers   SAIFI     SAIDI   CAIDI    SAIFI    SAIDI    CAIDI
        F1            600  1.5000  325.0000  216.67   0.5000  25.0000    50.00
        F2            400  1.0000   60.0000   60.00   1.0000  60.0000    60.00

        By cause, with and without major event days
                   With      With    With  Without  Without  Without
        Cause     SAIFI     SAIDI   CAIDI    SAIFI    SAIDI    CAIDI
        wind     0.6000  180.0000  300.00   0.0000   0.0000      n/a
        planned  0.4000   24.0000   60.00   0.4000  24.0000    60.00
        animal   0.3000   15.0000   50.00   0.3000  15.0000    50.00
        """,
      skipped("autumn.csv", "2 rows that repeat")
        + empty_months(2, "2026-08")
        + skipped("late.csv", "3 rows that repeat", "history"),
    )
  })
}
