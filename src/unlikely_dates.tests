import time { Date }
import tzdata
import ./input { File }
import ./model
import ./samples { date, two_feeders, warnings_from }
import ./study { Choices, Study }

// X is a section with no customers.
fn warnings_of(
  rows: [Str],
  from: Str = "2026-01-01",
  to: Str = "2026-12-31",
  shortest: Duration = 5m,
) -> List<Text> {
  network = File { name: "net.csv", text: "{two_feeders}\nsection,X,F1,0,,\nswitch,SX,,,North,X" }
  log = File { name: "log.csv", text: "time,action,name\n{rows.join("\n")}" }
  local_zone = tzdata.load("America/Chicago")
  choices = Choices { shortest, from: date(from), to: date(to), local_zone }
  warnings_from(warn => Study([network], [log], choices, warn))
}

test "a period gets a warning if the log is before it, after it, around it or empty" {
  rows = ["2026-03-01 10:00,open,S2", "2026-03-05 10:00,close,S2"]
  (from, to) =
    each(("2025-01-01", "2026-02-28"), ("2026-03-02", "2026-03-04"), ("2026-03-06", "2026-03-06"))
  expect warnings_of(rows[..each(0, 2)], from, to)
    == ["the log has no events in the period, {from} to {to}"]
}

test "one event on the period's first or last local day is enough, even if nobody loses power" {
  for cell in ["2026-03-01 00:00", "2026-03-02 23:59:59.999999", "2026-03-03 05:59Z"] {
    expect warnings_of(["{cell},open,SX"], "2026-03-01", "2026-03-02") == []
  }

  for cell in ["2026-02-28 23:59:59.999999", "2026-03-02 24:00", "2026-03-01 05:59Z"] {
    expect warnings_of(["{cell},open,SX"], "2026-03-01", "2026-03-02").size == 1
  }
}

fn is_warned_of(start: Str, end: Str) -> Bool {
  warnings_of(["{start},open,S2", "{end},close,S2"]).any(warning => warning.contains("14 days"))
}

test "an outage gets a warning if more than 14 days really passed" {
  expect not is_warned_of("2026-06-01 10:00", "2026-06-15 10:00")
  expect is_warned_of("2026-06-01 10:00", "2026-06-15 10:00:00.000001")

  // The clocks go forward on March 8, and back on November 1.
  expect not is_warned_of("2026-03-01 10:00", "2026-03-15 11:00")
  expect is_warned_of("2026-10-25 10:00", "2026-11-08 09:01")
}

test "a very long outage has to reach the period, by local days" {
  expect is_warned_of("2025-03-01 10:00", "2026-01-01 00:00")
  expect not is_warned_of("2025-03-01 10:00", "2025-12-31 23:59:59.999999")
  expect is_warned_of("2026-12-31 23:59:59.999999", "2027-03-01 10:00")
  expect not is_warned_of("2027-01-01 00:00", "2027-03-01 10:00")
}

fn from_january(months: Int) -> Text {
  "nothing is logged in {months} whole months of the period, so a log may be missing: the first is "
    + "2026-01"
}

test "it needs customers, but needn't be long enough to count" {
  expect warnings_of(["2026-06-01 10:00,open,SX", "2026-07-01 10:00,close,SX"])
    == [from_january(10)]
  expect warnings_of(["2026-06-01 10:00,open,S2", "2026-07-01 10:00,close,S2"], shortest: 1000h)
    == [
      "1 outage lasts more than 14 days, so a date may be mistyped: it is from "
        + `2026-06-01 10:00:00-05:00 to 2026-07-01 10:00:00-05:00, on "C"`,
      from_january(10),
    ]
}

test "a tie goes to the earliest outage, and then to the first section in the files" {
  july = [
    "2026-07-01 10:00,fault,C",
    "2026-07-01 10:00,open,S1",
    "2026-07-21 10:00,repair,C",
    "2026-07-21 10:00,close,S1",
  ]
  expect warnings_of(july) == [
    "2 outages last more than 14 days, so a date may be mistyped: the longest is from "
      + `2026-07-01 10:00:00-05:00 to 2026-07-21 10:00:00-05:00, on "B"`,
    from_january(11),
  ]

  june = ["2026-06-01 10:00,open,CB2", "2026-06-21 10:00,close,CB2"]
  expect warnings_of(july[..] + june[..]) == [
    "3 outages last more than 14 days, so a date may be mistyped: the longest is from "
      + `2026-06-01 10:00:00-05:00 to 2026-06-21 10:00:00-05:00, on "D"`,
    from_january(10),
  ]
}

test "an outage that runs right through a period with no events gets both warnings" {
  warnings = warnings_of(["2025-03-01 10:00,open,S2", "2027-03-01 10:00,close,S2"])
  expect warnings.size == 2
    and warnings[0].contains("14 days")
    and warnings[1].contains("no events")
}

// A day that's near the start of a month, over two new years and a leap day.
data NearMonthStart { months: Months, days: Days }
type Months = Int where 0 <= it <= 15
type Days = Int where -2 <= it <= 1

fn NearMonthStart.day(self) -> Date {
  date("2027-12-01").plus_months(@months)?.plus_days(@days) else panic("it's near")
}

test "any whole months with no events get one warning, unless the period has none at all" (
  ends: [NearMonthStart; 2],
  events: List<NearMonthStart>,
) {
  period = ends.map(end => end.day()).sorted()
  days = events.map(event => event.day())
  rows = days.map(day => "{day} 23:00,open,SX\n{day} 23:00,close,SX")
  expect warnings_of(rows.map(row => row[..]), "{period[0]}", "{period[1]}")
    == model.gap_warnings(period[0], period[1], days)
}

test "the longest period has all of its months counted" {
  expect warnings_of(["2026-06-01 10:00,open,SX"], "0000-01-01", "9999-12-31")
    == [from_january(119_999).replace("2026", "0000")]
}
