// What each of the three commands prints.
import server/scenarios { run_command, write_file }
import ../main { printed, refused, with_tool, write_storm }
import ../samples { one_day_log }

const storm_report = "report net.csv --log log.csv --log storm.csv --history past.csv --shortest 5m"

test "report gives the indices with and without major event days" with scenarios {
  with_tool(() => {
    write_storm()
    expect run_command("{storm_report} --multiple 1 --zone Europe/Paris") == printed("""
      Period            2026-03-01 to 2026-03-03 in Europe/Paris
      Customers served  1,000
      Shortest outage   5m0s
      Major event day   SAIDI above 100.0000 minutes
                        = exp(2.3026 + 1 * 2.3026), from 3 past days above zero

      Whole system               SAIFI     SAIDI   CAIDI  Customer interruptions  Customer minutes
      With major event days     2.0000  361.0000  180.50                   2,000         361,000.0
      Without major event days  1.0000   61.0000   61.00                   1,000          61,000.0

      Major event days   SAIFI     SAIDI   CAIDI  Customer interruptions  Customer minutes
      2026-03-02        1.0000  300.0000  300.00                   1,000         300,000.0

      By feeder, with and without major event days
                           With      With    With  Without  Without  Without
      Feeder  Customers   SAIFI     SAIDI   CAIDI    SAIFI    SAIDI    CAIDI
      F1            600  2.0000  395.0000  197.50   1.0000  95.0000    95.00
      F2            400  2.0000  310.0000  155.00   1.0000  10.0000    10.00
      """)
  })
}

test "the multiple decides which days are major" with scenarios {
  with_tool(() => {
    write_storm()
    expect run_command("{storm_report} --multiple 2.5").stdout.contains("no major event days")

    stdout = run_command("{storm_report} --multiple 0 --to 2026-03-02").stdout
    expect stdout.contains("Without major event days  0.0000    0.0000     n/a")
    expect run_command("{storm_report} --multiple=-1")
      == refused(2, "--multiple: has to be 0 or more (see --help)")
  })
}

test "a day that only equals the threshold isn't major" with scenarios {
  with_tool(() => {
    write_file("past.csv", "date,saidi\n2025-01-01,24\n2025-01-02,24")
    write_file(
      "log.csv",
      """
        time,action,name
        2026-03-01 10:00,open,CB2
        2026-03-01 11:00,close,CB2
        2026-03-02 10:00,open,CB2
        2026-03-02 11:01,close,CB2
        """,
    )
    command = "report net.csv --log log.csv --history past.csv --multiple 2.5 --shortest 5m"
    expect run_command(command) == printed("""
      Period            2026-03-01 to 2026-03-02
      Customers served  1,000
      Shortest outage   5m0s
      Major event day   SAIDI above 24.0000 minutes
                        = exp(3.1781 + 2.5 * 0.0000), from 2 past days above zero

      Whole system               SAIFI    SAIDI  CAIDI  Customer interruptions  Customer minutes
      With major event days     0.8000  48.4000  60.50                     800          48,400.0
      Without major event days  0.4000  24.0000  60.00                     400          24,000.0

      Major event days   SAIFI    SAIDI  CAIDI  Customer interruptions  Customer minutes
      2026-03-02        0.4000  24.4000  61.00                     400          24,400.0

      By feeder, with and without major event days
                           With      With   With  Without  Without  Without
      Feeder  Customers   SAIFI     SAIDI  CAIDI    SAIFI    SAIDI    CAIDI
      F1            600  0.0000    0.0000    n/a   0.0000   0.0000      n/a
      F2            400  2.0000  121.0000  60.50   1.0000  60.0000    60.00
      """)
  })
}

test "a feeder with no outages is listed, and one with no customers isn't" with scenarios {
  with_tool(() => {
    write_storm()
    write_file("spare.csv", "kind,name,feeder,customers,from,to\nsection,E,F3,0,,")
    outcome = run_command("{storm_report} spare.csv --multiple 1 --to 2026-03-01")
    expect outcome.stdout.lines().last()?.words().list().join(" ")
      == "F2 400 0.0000 0.0000 n/a 0.0000 0.0000 n/a"
  })
}

test "daily lists every day of the period" with scenarios {
  with_tool(() => {
    expect run_command(
      "daily net.csv --log log.csv --shortest 5m --from 2026-02-28 --to 2026-03-02"
    )
      == printed("""
        date,saidi,customer_interruptions,customer_minutes
        2026-02-28,0,0,0.000
        2026-03-01,57,600,57000.000
        2026-03-02,0,0,0.000
        """)
  })
}

test "what daily prints is the history for a later period" with scenarios {
  with_tool(() => {
    write_storm()
    inputs = "net.csv --log log.csv --log storm.csv --shortest 5m"
    write_file("days.csv", run_command("daily {inputs}").stdout)

    // March 1 and 2 had 57 and 300 minutes, and this is the square root of their product.
    outcome = run_command("report {inputs} --history days.csv --multiple 0 --from 2026-03-03")
    expect outcome.stdout.contains("SAIDI above 130.7670 minutes")
  })
}

test "outages lists who was out, and when" with scenarios {
  with_tool(() => {
    expect run_command("outages net.csv --log log.csv --shortest 5m") == printed("""
      section,feeder,customers,start,end,minutes
      A,F1,100,2026-03-01 10:00:00,2026-03-01 10:30:00,30.000
      B,F1,200,2026-03-01 10:00:00,2026-03-01 13:00:00,180.000
      C,F1,300,2026-03-01 10:00:00,2026-03-01 11:00:00,60.000
      """)
  })
}

test "outages keeps the log's fractions of a second" with scenarios {
  with_tool(() => {
    write_file("log.csv", one_day_log(["10:00:00.1,open,S2", "10:00:00.7,close,S2"]))
    expect run_command("outages net.csv --log log.csv --shortest 500ms") == printed("""
      section,feeder,customers,start,end,minutes
      C,F1,300,2026-03-01 10:00:00.100,2026-03-01 10:00:00.700,0.010
      """)
  })
}

test "each feeder can have a file of its own, with its columns in any order" with scenarios {
  with_tool(() => {
    write_file(
      "f1.csv",
      """
        kind,name,feeder,customers,from,to
        substation,North,,,,
        section,C,F1,300,,
        switch,CB1,,,North,C
        tie,T,,,C,D
        """,
    )
    write_file(
      "f2.csv",
      """
        name,kind,from,to,customers,feeder
        CB2,switch,South,D,,
        D,section,,,400,F2
        South,substation,,,,
        """,
    )
    write_file("log.csv", one_day_log([
      "10:00,open,CB2", "10:05,close,T", "11:00,close,CB2", "11:01,open,T", "12:00,open,CB1",
      "12:04:59,close,CB1",
    ]))
    expect run_command("outages f1.csv f2.csv --log log.csv --shortest 5m") == printed("""
      section,feeder,customers,start,end,minutes
      D,F2,400,2026-03-01 10:00:00,2026-03-01 10:05:00,5.000
      """)
  })
}

test "several logs are merged, and times are shown in the zone" with scenarios {
  with_tool(() => {
    write_file("a.csv", one_day_log(["11:00,close,S2"]))
    write_file("b.csv", one_day_log(["16:00Z,open,S2"]))
    expect run_command(
      "outages net.csv --log a.csv --log b.csv --shortest 1s --zone America/Chicago"
    )
      == printed("""
        section,feeder,customers,start,end,minutes
        C,F1,300,2026-03-01 10:00:00-06:00,2026-03-01 11:00:00-06:00,60.000
        """)
  })
}
