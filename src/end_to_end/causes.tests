// Causes: how they are read, and how --by-cause shows them.
import server/scenarios { run_command, write_file }
import ../main {
  printed, refused, run_every_command, with_tool, write_storm, write_year_with_causes, year_report,
}
import ../samples { log_with_causes, staged_restoration }
import ./expected { empty_months, fed_fault, line_breaks }

test "--by-cause lists a fault's cause for each trip onto it" with scenarios {
  with_tool(() => {
    write_file(
      "log.csv",
      """
        time,action,name,cause
        2026-03-01 10:00,open,CB2,Planned
        2026-03-01 10:00,open,CB1,
        2026-03-01 10:00,fault,B, Tree 
        2026-03-01 10:15:00,close,CB1,
        2026-03-01 10:15:30,open,CB1,
        2026-03-01 10:20,open,S1,
        2026-03-01 10:30,close,CB1,animal
        2026-03-01 11:00,close,CB2,
        2026-03-01 12:50,repair,B,
        2026-03-01 13:00,close,S1,
        """,
    )
    expect run_command("outages net.csv --log log.csv --shortest 5m --by-cause") == printed("""
      section,feeder,customers,start,end,minutes,cause
      A,F1,100,2026-03-01 10:00:00,2026-03-01 10:15:00,15.000,tree
      B,F1,200,2026-03-01 10:00:00,2026-03-01 13:00:00,180.000,tree
      C,F1,300,2026-03-01 10:00:00,2026-03-01 13:00:00,180.000,tree
      D,F2,400,2026-03-01 10:00:00,2026-03-01 11:00:00,60.000,planned
      A,F1,100,2026-03-01 10:15:30,2026-03-01 10:30:00,14.500,tree
      """)
  })
}

test "--by-cause lists the cause of the row that began each outage" with scenarios {
  with_tool(() => {
    write_file(
      "log.csv",
      """
        time,action,name,cause
        2026-04-01 08:00,open,S2,planned
        2026-04-01 08:00,close,T,
        2026-04-01 08:00,fault,South,supply
        2026-04-01 09:00,repair,South,
        2026-04-01 09:30,close,S2,
        2026-04-01 09:30,open,T,
        2026-04-02 08:00,open,S2,planned
        2026-04-02 09:00,fault,C,"dig-in, by others"
        2026-04-02 10:00,close,S2,
        2026-04-02 12:00,repair,C,
        2026-04-03 08:00,open,CB2,
        2026-04-03 08:00,fault,South,supply
        2026-04-03 08:30,repair,South,
        2026-04-03 08:30,close,CB2,
        2026-04-04 08:00,fault,C,"dig-in, by others"
        2026-04-04 08:10,fault,C,fire
        2026-04-04 08:20,open,S1,
        2026-04-04 09:00,repair,C,
        2026-04-04 09:00,repair,C,
        2026-04-04 09:00,close,S1,
        """,
    )
    expect run_command("outages net.csv --log log.csv --shortest 5m --by-cause") == printed(
      """
        section,feeder,customers,start,end,minutes,cause
        C,F1,300,2026-04-01 08:00:00,2026-04-01 09:00:00,60.000,supply
        D,F2,400,2026-04-01 08:00:00,2026-04-01 09:00:00,60.000,supply
        C,F1,300,2026-04-02 08:00:00,2026-04-02 12:00:00,240.000,planned
        D,F2,400,2026-04-03 08:00:00,2026-04-03 08:30:00,30.000,supply
        C,F1,300,2026-04-04 08:00:00,2026-04-04 09:00:00,60.000,"dig-in, by others"
        B,F1,200,2026-04-04 08:20:00,2026-04-04 09:00:00,40.000,fire
        """,
      fed_fault(9, " after log.csv:10") + fed_fault(16) + fed_fault(17),
    )
  })
}

test "--by-cause lists unknown where no fault explains an open yet" with scenarios {
  with_tool(() => {
    write_file(
      "log.csv",
      """
        time,action,name,cause
        2026-05-01 08:00,open,CB2,
        2026-05-01 08:25,fault,D,vehicle
        2026-05-01 09:00,open,S2,
        2026-05-01 09:10,close,S2,
        2026-05-01 10:00,repair,D,
        2026-05-01 10:00,close,CB2,
        2026-05-02 08:00,fault,C,tree
        2026-05-02 08:00,open,S1,safety
        2026-05-02 08:30,repair,C,
        2026-05-02 08:30,close,S1,
        2026-05-03 08:00,fault,C,
        2026-05-03 08:20,repair,C,tree
        """,
    )
    expect run_command("outages net.csv --log log.csv --shortest 5m --by-cause") == printed(
      """
        section,feeder,customers,start,end,minutes,cause
        D,F2,400,2026-05-01 08:00:00,2026-05-01 10:00:00,120.000,unknown
        C,F1,300,2026-05-01 09:00:00,2026-05-01 09:10:00,10.000,unknown
        B,F1,200,2026-05-02 08:00:00,2026-05-02 08:30:00,30.000,safety
        C,F1,300,2026-05-02 08:00:00,2026-05-02 08:30:00,30.000,tree
        C,F1,300,2026-05-03 08:00:00,2026-05-03 08:20:00,20.000,unknown
        """,
      fed_fault(12),
    )
  })
}

test "report gives the indices by cause" with scenarios {
  with_tool(() => {
    write_year_with_causes()
    expect run_command("{year_report} --by-cause") == printed(
      """
        Period            2026-01-01 to 2026-12-31
        Customers served  1,000
        Shortest outage   5m0s
        Major event day   SAIDI above 149.4105 minutes
                          = exp(2.5701 + 2.5 * 0.9746), from 5 past days above zero

        Whole system               SAIFI     SAIDI   CAIDI  Customer interruptions  Customer minutes
        With major event days     2.0000  291.0000  145.50                   2,000         291,000.0
        Without major event days  1.3000  129.0000   99.23                   1,300         129,000.0

        Major event days   SAIFI     SAIDI   CAIDI  Customer interruptions  Customer minutes
        2026-07-19        0.7000  162.0000  231.43                     700         162,000.0

        By feeder, with and without major event days
                             With      With    With  Without   Without  Without
        Feeder  Customers   SAIFI     SAIDI   CAIDI    SAIFI     SAIDI    CAIDI
        F1            600  2.0000  185.0000   92.50   1.5000  155.0000   103.33
        F2            400  2.0000  450.0000  225.00   1.0000   90.0000    90.00

        By cause, with and without major event days
                   With      With    With  Without  Without  Without
        Cause     SAIFI     SAIDI   CAIDI    SAIFI    SAIDI    CAIDI
        supply   0.4000  144.0000  360.00   0.0000   0.0000      n/a
        tree     0.9000   75.0000   83.33   0.6000  57.0000    95.00
        animal   0.4000   36.0000   90.00   0.4000  36.0000    90.00
        planned  0.3000   36.0000  120.00   0.3000  36.0000   120.00
        """,
      empty_months(7, "2026-01"),
    )
  })
}

test "causes are ranked by their exact minutes, and then in code point order" with scenarios {
  with_tool(() => {
    write_year_with_causes()
    var rows = List<Text>()
    for at, cause in ["😀", "é", "\u{ff5a}", "Z", "É", "a", "_"] {
      rows.append(["1{at}:00,open,S2,{cause}", "1{at}:30,close,S2,"])
    }

    rows.append(["20:00,open,S2,zz", "20:30:00.000001,close,S2,"])
    write_file("log.csv", log_with_causes(rows.map(row => row[..])))
    lines =
      run_command("{year_report} --by-cause").stdout.lines().map(line => Text(line.cut(' ').0))
    expect lines.last_items(9) == ["Cause", "zz", "_", "a", "z", "É", "é", "\u{ff5a}", "😀"]
  })
}

test "unless causes are asked for, even two cause columns change nothing" with scenarios {
  with_tool(() => {
    write_storm()
    logs = "--log log.csv --log storm.csv"
    before = run_every_command(logs)
    write_file("log.csv", staged_restoration.lines().map(row => "{row},cause,Cause\n").join(""))
    expect before.all(outcome => outcome.exit_code == 0) and run_every_command(logs) == before
  })
}

test "a no-break space in a cause is an ordinary one, in the log and in --exclude" with scenarios {
  with_tool(() => {
    var log = "time,action,name,cause\n"
    for at, cause in [
      "planned\u{a0}",
      "planned",
      "\u{a0}Loss\u{a0}of supply",
      "\u{a0}",
      "load shed",
    ] {
      log.add("2026-03-0{at + 1} 10:00,open,CB2,{cause}\n2026-03-0{at + 1} 11:00,close,CB2,\n")
    }

    write_file("log.csv", log)
    command = "outages net.csv --log log.csv --shortest 5m --by-cause"
    expect run_command("{command} --exclude planned --exclude 'load\u{a0}shed'") == printed("""
      section,feeder,customers,start,end,minutes,cause
      D,F2,400,2026-03-03 10:00:00,2026-03-03 11:00:00,60.000,loss of supply
      D,F2,400,2026-03-04 10:00:00,2026-03-04 11:00:00,60.000,unknown
      """)
    expect run_command("{command} --exclude '\u{a0} \u{a0}'")
      == refused(2, "--exclude: can't be blank (see --help)")
  })
}

test "a cause isn't listed as a formula" with scenarios {
  with_tool(() => {
    write_file("log.csv", log_with_causes(["10:00,open,S2,=A1", "11:00,close,S2,"]))
    expect run_command("outages net.csv --log log.csv --shortest 5m --by-cause").stdout
      .ends_with(`,"60.000","'=a1"` + "\n")
  })
}

test "a cause can't split a warning or a row of the report" with scenarios {
  with_tool(() => {
    write_year_with_causes()
    odd = each("\n", "\u{1b}[8m", "\r", "\u{202e}")
    write_file("log.csv", log_with_causes(["10:00,open,S2,\"a{odd}x\"", "11:00,close,S2,"]))
    outcome = run_command("{year_report} --by-cause --exclude 'b{odd}x'")
    expect outcome.stdout.count("\u{fffd}") == 3
    breaks = if odd is "\n" | "\r" { line_breaks(1, "log.csv:2") } else { "" }
    expect outcome.stderr.strip_prefix(breaks + empty_months(11, "2026-01"))?.lines().size == 1
    expect not (outcome.stdout + outcome.stderr).char_list()
      .any(char => char != '\n' and char.is_unsafe_to_print())
  })
}
