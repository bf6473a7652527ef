import tzdata
import ./samples { date, messages, one_day_log, sample_events, sample_network, staged_restoration }

fn warnings_of(log: Str, shortest: Duration = 5m, day: Str = "2026-03-01") -> List<Text> {
  period = Period { first: date(day), last: date(day) }
  messages(warnings(sample_network(), sample_events(log), period, shortest))
}

test "a fault with no trip gets a warning, in its own period" {
  log = one_day_log(["10:00,fault,B", "10:05,repair,B"])
  expect warnings_of(log, each(0s, 5m)) == [
    `log.csv:2: the fault on "B" stays joined to live line by "S1", so a trip may be missing from the log`,
  ]

  expect warnings_of(log, day: "2026-03-02").is_empty()
}

test "a fault that's cut off or gone in time gets none" {
  expect warnings_of(staged_restoration, each(0s, 5m, 1h)).is_empty()
  expect warnings_of(one_day_log(["10:00,fault,B", each("10:00:01,open,S1", "10:04,repair,B")]))
    .is_empty()
}

test "a substation's own fault needs no trip" {
  expect warnings_of(one_day_log(["09:00,close,T", "10:00,fault,South"])).is_empty()
}

test "a fault that's joined to live line again gets a warning" {
  log = one_day_log(["10:00,fault,B", "10:00,open,CB1", "10:40,close,CB1", "12:00,repair,B"])
  expect warnings_of(log, each(0s, 5m, 80m)) == [
    `log.csv:2: the fault on "B" stays joined to live line by "S1" after log.csv:4, so a trip may `
      + "be missing from the log",
  ]
}

test "it has as long to be cut off again as it had at first" {
  rejoined = one_day_log(["10:00,fault,B", "10:00,open,CB1", "10:40,close,CB1"])
  expect warnings_of("{rejoined}2026-03-01 10:45,open,CB1").size == 1
  expect warnings_of("{rejoined}2026-03-01 10:44:59.999,open,CB1").is_empty()
}

test "a fault that's fed back through a tie gets one, even if the log ends there" {
  log = one_day_log(["10:00,fault,B", "10:00,open,S1", "11:00,close,T"])
  expect warnings_of(log).map(line => line.contains(`by "S2" after log.csv:4`)) == [true]
}

test "closing onto a fault needs none if the trip is logged" {
  trip = each("10:40,open,CB1", "10:40:02,open,CB1", "10:41,open,S1")
  expect warnings_of(one_day_log(["10:00,fault,B", "10:00,open,CB1", "10:40,close,CB1", trip]))
    .is_empty()
}

test "a fault that's fed again within its first allowance is timed from then" {
  log = one_day_log(["10:00,fault,B", "10:01,open,S1", "10:04,close,S1", "10:06,repair,B"])
  expect warnings_of(log).is_empty()
  expect warnings_of(log.replace("10:06", "10:09")).size == 1
}

test "a fault stays fed while one supply takes over from another" {
  log = one_day_log([
    "10:00,fault,B", "10:00,open,S1", "11:00,close,S1", "11:02,close,T", "11:03,open,S1",
    "11:06,open,T",
  ])

  expect warnings_of(log).map(line => line.contains(`by "S2" after log.csv:4`)) == [true]
}

test "each fault gets one warning, however often it's fed" {
  log = one_day_log([
    "10:00,fault,B", "10:30,open,S1", "11:00,close,S1", "11:30,fault,B", "12:00,open,S1",
  ])

  expect warnings_of(log).map(line => Text(line.cut(' ').0)) == ["log.csv:2:", "log.csv:5:"]
}

test "a fault from before the period gets one if it's fed in the period" {
  log = one_day_log(["10:00,fault,B", "10:00,open,S1"])
    + "2026-03-02 09:00,close,S1\n2026-03-02 10:00,repair,B"
  expect warnings_of(log, day: each("2026-03-01", "2026-03-02")).size == 1
  expect warnings_of(log, day: each("2026-02-28", "2026-03-03")).is_empty()
}

test "a period that has begun doesn't stop because the clocks go back to the day before" {
  text = """
    time,action,name
    2009-10-31 10:00,fault,B
    2009-11-01 00:00-02:30,open,CB2
    2009-10-31 23:30-03:30,repair,B
    """

  events = sample_events(text, tzdata.load("America/St_Johns"))
  day = date("2009-11-01")
  expect warnings(sample_network(), events, Period { first: day, last: day }, 5m).size == 1
}

test "a fault can be joined to live line at either end of a switch" {
  (section, supply) = each(("C", "S2"), ("D", "CB2"))
  log = one_day_log(["10:00,fault,{section}", "10:00,open,{supply}", "11:00,close,T"])
  expect warnings_of(log).map(line => line.contains(`by "T" after log.csv:4`)) == [true]
}

test "a one-second reclose needs none, even just as the shortest outage runs out" {
  log = one_day_log(["10:00,fault,B", "10:00,open,CB1", "10:04:59,close,CB1", "10:05,open,CB1"])
  expect warnings_of(log) == []
}

type Minutes = Int where 0 <= it <= 9

test "how long a fault is fed decides its warning, and not when" (
  tripped_after: Minutes,
  open_for: Minutes,
  closed_for: Minutes,
  shortest: Minutes,
) {
  reclosed = tripped_after + 1 + open_for
  log = one_day_log([
    "10:00,fault,B",
    "10:{tripped_after.zero_pad(2)},open,CB1",
    "10:{reclosed.zero_pad(2)},close,CB1",
    "10:{(reclosed + closed_for).zero_pad(2)},{each("open,CB1", "open,S1", "repair,B")}",
  ])

  longest = max(tripped_after, closed_for)
  expect warnings_of(log, shortest * 1m).is_empty() == (longest == 0 or longest < shortest)
}
