// What --exclude takes out, and what it leaves alone.
import server/scenarios { run_command, write_file }
import ../main { printed, refused, with_tool, write_year_with_causes, year_report }
import ../samples { log_with_causes }
import ./expected { empty_months, long_outages, took_nothing }

test "report decides major event days on what's left, and shows what was excluded" with scenarios {
  with_tool(() => {
    write_year_with_causes()
    excluded = "--exclude supply --exclude Planned --exclude lightning --exclude planned"
    expect run_command("{year_report} --by-cause {excluded}") == printed(
      """
        Period            2026-01-01 to 2026-12-31
        Customers served  1,000
        Shortest outage   5m0s
        Excluded causes   lightning, planned, supply
        Major event day   SAIDI above 149.4105 minutes
                          = exp(2.5701 + 2.5 * 0.9746), from 5 past days above zero

        Whole system               SAIFI     SAIDI  CAIDI  Customer interruptions  Customer minutes
        With major event days     1.3000  111.0000  85.38                   1,300         111,000.0
        Without major event days  1.3000  111.0000  85.38                   1,300         111,000.0

        There were no major event days.

        By feeder, with and without major event days
                             With      With   With  Without   Without  Without
        Feeder  Customers   SAIFI     SAIDI  CAIDI    SAIFI     SAIDI    CAIDI
        F1            600  1.5000  125.0000  83.33   1.5000  125.0000    83.33
        F2            400  1.0000   90.0000  90.00   1.0000   90.0000    90.00

        By cause, with and without major event days
                  With     With   With  Without  Without  Without
        Cause    SAIFI    SAIDI  CAIDI    SAIFI    SAIDI    CAIDI
        tree    0.9000  75.0000  83.33   0.9000  75.0000    83.33
        animal  0.4000  36.0000  90.00   0.4000  36.0000    90.00

        Excluded causes   SAIFI     SAIDI   CAIDI  Customer interruptions  Customer minutes
        lightning        0.0000    0.0000     n/a                       0               0.0
        planned          0.3000   36.0000  120.00                     300          36,000.0
        supply           0.4000  144.0000  360.00                     400         144,000.0
        """,
      empty_months(7, "2026-01") + took_nothing("lightning"),
    )
  })
}

test "daily and outages leave out the excluded causes, and keep the log's period" with scenarios {
  with_tool(() => {
    write_file(
      "log.csv",
      """
        time,action,name,cause
        2026-03-01 09:00,open,S2,planned
        2026-03-01 11:00,close,S2,
        2026-03-02 23:30,open,CB2,
        2026-03-03 00:15,close,CB2,
        2026-03-03 10:00,open,S2,animal
        2026-03-03 10:25,close,S2,
        """,
    )
    inputs = "net.csv --log log.csv --shortest 5m"
    expect run_command("daily {inputs} --exclude planned --exclude anmial") == printed(
      """
        date,saidi,customer_interruptions,customer_minutes
        2026-03-01,0,0,0.000
        2026-03-02,18,400,18000.000
        2026-03-03,7.5,300,7500.000
        """,
      took_nothing("anmial"),
    )

    expect run_command("outages {inputs} --exclude unknown") == printed("""
      section,feeder,customers,start,end,minutes
      C,F1,300,2026-03-01 09:00:00,2026-03-01 11:00:00,120.000
      C,F1,300,2026-03-03 10:00:00,2026-03-03 10:25:00,25.000
      """)
  })
}

test "an outage that never ends is refused even if its cause is excluded" with scenarios {
  with_tool(() => {
    write_file(
      "log.csv",
      """
        time,action,name,cause
        2026-03-01 09:00,open,S2,planned
        2026-03-02 10:00,open,CB2,animal
        2026-03-02 11:00,close,CB2,
        """,
    )
    expect run_command("daily net.csv --log log.csv --shortest 5m --exclude planned") == refused(
      1,
      `"C" lost power on 2026-03-01 and is still out where the log ends: add its restoration, `
        + "or end the period before that day with --to",
    )
  })
}

test "a very long outage gets its warning even if its cause is excluded" with scenarios {
  with_tool(() => {
    write_file(
      "log.csv",
      """
        time,action,name,cause
        2026-03-01 10:00,open,S2,planned
        2026-03-20 10:00,close,S2,
        2026-03-21 10:00,open,CB2,animal
        2026-03-21 10:30,close,CB2,
        """,
    )
    expect run_command("outages net.csv --log log.csv --shortest 5m --exclude planned") == printed(
      """
        section,feeder,customers,start,end,minutes
        D,F2,400,2026-03-21 10:00:00,2026-03-21 10:30:00,30.000
        """,
      long_outages(1, "2026-03-01 10:00:00", "2026-03-20 10:00:00", "C"),
    )
  })
}

test "an excluded cause is one name, trimmed and lowered, and can't be blank" with scenarios {
  with_tool(() => {
    write_file("log.csv", log_with_causes([`10:00,open,S2,"dig-in, by others"`, "11:00,close,S2,"]))
    command = "outages net.csv --log log.csv --shortest 5m --exclude"
    expect run_command("{command} ' Dig-in, by OTHERS '")
      == printed("section,feeder,customers,start,end,minutes")
    expect run_command("{command} '{each("", " ", " \t")}'")
      == refused(2, "--exclude: can't be blank (see --help)")
  })
}
