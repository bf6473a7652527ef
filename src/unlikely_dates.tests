import tzdata
import ./input { File }
import ./samples { date, two_feeders }
import ./study { Choices, Study }

fn warnings_of(rows: [Str], from: Str, to: Str) -> List<Text> {
  log = File { name: "log.csv", text: "time,action,name\n{rows.join("\n")}" }
  local_zone = tzdata.load("America/Chicago")
  choices = Choices { shortest: 5m, from: date(from), to: date(to), local_zone }
  Study([File { name: "net.csv", text: two_feeders }], [log], choices).warnings
}

test "a period gets a warning if the log is before it, after it, around it or empty" {
  rows = ["2026-03-01 10:00,open,S2", "2026-03-05 10:00,close,S2"]
  (from, to) =
    each(("2025-01-01", "2026-02-28"), ("2026-03-02", "2026-03-04"), ("2026-03-06", "2026-03-06"))
  expect warnings_of(rows[..each(0, 2)], from, to)
    == ["the log has no events in the period, {from} to {to}"]
}

test "one event on the period's first or last local day is enough, even if nobody loses power" {
  for cell in ["2026-03-01 00:00", "2026-03-02 23:59:59.999999", "2026-03-03 05:59Z"] {
    expect warnings_of(["{cell},close,T"], "2026-03-01", "2026-03-02") == []
  }

  for cell in ["2026-02-28 23:59:59.999999", "2026-03-02 24:00", "2026-03-01 05:59Z"] {
    expect warnings_of(["{cell},close,T"], "2026-03-01", "2026-03-02").size == 1
  }
}
