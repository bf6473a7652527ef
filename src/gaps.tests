import time { Date }
import tzdata
import ./model
import ./samples { date, dated_log, log_csv, net_csv, warnings_from }
import ./study { Choices, Study }

// Returns all of a study's warnings, in Chicago. X is a section with no customers.
pub fn warnings_of(
  rows: [Str],
  from: Str = "2026-01-01",
  to: Str = "2026-12-31",
  shortest: Duration = 5m,
) -> List<Text> {
  network = net_csv("section,X,F1,0,,\nswitch,SX,,,North,X")
  log = log_csv(dated_log(rows))
  local_zone = tzdata.load("America/Chicago")
  choices = Choices { shortest, from: date(from), to: date(to), local_zone }
  warnings_from(warn => Study([network], [log], choices, warn))
}

pub fn from_january(months: Int) -> Text {
  "nothing is logged in {months} whole months of the period, so a log may be missing: the first is "
    + "2026-01"
}

test "a period gets a warning if the log is before it, after it, around it or empty" {
  rows = ["2026-03-01 10:00,open,S2", "2026-03-05 10:00,close,S2"]
  (from, to) =
    each(("2025-01-01", "2026-02-28"), ("2026-03-02", "2026-03-04"), ("2026-03-06", "2026-03-06"))
  expect warnings_of(rows[..each(0, 2)], from, to)
    == ["the log has no events in the period, {from} to {to}"]
}

test "one event on the period's first or last local day is enough, even if nobody loses power" {
  for cell in ["2026-03-01 00:00", "2026-03-02 23:59:59.999999", "2026-03-03 05:59Z"] {
    expect warnings_of(["{cell},open,SX"], "2026-03-01", "2026-03-02") == []
  }

  for cell in ["2026-02-28 23:59:59.999999", "2026-03-02 24:00", "2026-03-01 05:59Z"] {
    expect warnings_of(["{cell},open,SX"], "2026-03-01", "2026-03-02").size == 1
  }
}

// A day that's near the start of a month, over two new years and a leap day.
data NearMonthStart { months: Months, days: Days }
type Months = Int where 0 <= it <= 15
type Days = Int where -2 <= it <= 1

fn NearMonthStart.day(self) -> Date {
  date("2027-12-01").plus_months(@months)?.plus_days(@days) else panic("it's near")
}

test "any whole months with no events get one warning, unless the period has none at all" (
  ends: [NearMonthStart; 2],
  events: List<NearMonthStart>,
) {
  period = ends.map(end => end.day()).sorted()
  days = events.map(event => event.day())
  rows = days.map(day => "{day} 23:00,open,SX\n{day} 23:00,close,SX")
  expect warnings_of(rows.map(row => row[..]), "{period[0]}", "{period[1]}")
    == model.gap_warnings(period[0], period[1], days)
}

test "the longest period has all of its months counted" {
  expect warnings_of(["2026-06-01 10:00,open,SX"], "0000-01-01", "9999-12-31")
    == [from_january(119_999).replace("2026", "0000")]
}
