import tzdata
import ./samples {
  all_outages, date, one_day_log, sample_events, sample_network, staged_restoration,
}

// Returns the customers of each interruption in a period from March 1 to `last`.
fn counted(log: Str, shortest: Duration = 5m, last: Str = "2026-03-01") -> List<Size> {
  network = sample_network()
  period = Period { first: date("2026-03-01"), last: date(last) }
  traced = all_outages(network, sample_events(log))
  kept = traced.ended.filter(outage => counts(outage, network, period, shortest))
  interruptions(network, kept, traced.unfinished, period).map(each => each.customers)
}

test "an outage counts if it's at least as long as the shortest" {
  expect counted(one_day_log(["10:00,open,S2", "10:05,close,S2"])) == [300]
  expect counted(one_day_log(["10:00,open,S2", "10:04:59.999,close,S2"])).is_empty()
}

test "the shortest applies to each customer's own outage" {
  expect counted(staged_restoration, 30m) == [100, 300, 200]
  expect counted(staged_restoration, 31m) == [300, 200]
}

test "short steps add up to an outage that counts" {
  log = one_day_log(["10:00,open,S2", "10:02,fault,C", "10:04,close,S2", "10:06,repair,C"])
  expect counted(log) == [300]
}

test "a substation has no customers to interrupt" {
  expect counted(one_day_log(["10:00,fault,South", "11:00,repair,South"])) == [400]
}

test "an outage is in the period if it began there" {
  log = """
    time,action,name
    2026-02-28 23:59,open,S2
    2026-03-01 08:00,close,S2
    2026-03-01 23:59,open,CB2
    2026-03-02 00:00,open,S2
    2026-03-02 08:00,close,CB2
    2026-03-02 08:00,close,S2
    """

  expect counted(log) == [400]
  expect counted(log, last: "2026-03-02") == [400, 300]
}

test "an outage with no end is refused, unless it began after the period or has no customers" {
  day = each("2026-02-01", "2026-03-01")
  expect counted("time,action,name\n{day} 10:00,open,S2") fails Problem {
    message: "\"C\" lost power on {day} and is still out where the log ends: add its restoration, "
      + "or end the period before that day with --to",
  }

  expect counted("time,action,name\n2026-03-02 00:00,open,S2").is_empty()
  expect counted(one_day_log(["10:00,close,T", "10:01,fault,South"])).is_empty()
}

test "the period is the log's, except where the user gives an end" {
  events = sample_events("time,action,name\n2026-03-01 10:00,open,S2\n2026-03-09 10:00,close,S2")
  expect Period.choose(none, none, events)
    == Period { first: date("2026-03-01"), last: date("2026-03-09") }
  expect Period.choose(date("2026-01-01"), date("2026-12-31"), events)
    == Period { first: date("2026-01-01"), last: date("2026-12-31") }
  expect Period.choose(date("2026-04-01"), none, events) fails Problem {
    message: "the period would begin on 2026-04-01, after it ends on 2026-03-09",
  }

  expect Period.choose(date("2026-04-01"), none, []) fails Problem {
    message: "the log is empty, so give both --from and --to",
  }
}

// Until 2011, Newfoundland's clocks went back at a minute past midnight.
test "the period has all of the log's days, even if the clocks went back to the day before" {
  text = "time,action,name\n2009-11-01 00:00:30-02:30,open,S2\n2009-10-31 23:10-03:30,open,CB2"
  events = sample_events(text, tzdata.load("America/St_Johns"))
  expect Period.choose(none, none, events)
    == Period { first: date("2009-10-31"), last: date("2009-11-01") }
}
