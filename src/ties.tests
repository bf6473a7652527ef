import ./samples { date, dated_log, messages, sample_events, sample_network }

// Returns the place that each warning names, for a period of March 1.
fn warned_places(rows: [Str]) -> List<Text> {
  day = date("2026-03-01")
  events = sample_events(dated_log(rows))
  messages(warnings(sample_network(), events, Period { first: day, last: day }))
    .map(warning => Text(warning.cut_text(": ").0))
}

test "a tie's warning names the row that last closed it" {
  rows = ["2026-03-01 10:00,close,T", "2026-03-01 09:00,open,T", "2026-03-01 08:00,close,T"]
  expect warned_places(rows) == ["log.csv:2"]
}

test "a tie gets a warning unless it was last closed after the period" {
  expect warned_places(["2025-01-01 10:00,close,T"]) == ["log.csv:2"]
  expect warned_places(["2026-03-01 23:59:59.999999,close,T"]) == ["log.csv:2"]

  rows = ["2026-03-01 08:00,close,T", "2026-03-01 09:00,open,T", "2026-03-02 00:00,close,T"]
  expect warned_places(rows) == []
}

test "a tie that's opened after the period gets no warning, and nor does a closed switch" {
  expect warned_places(["2026-03-01 08:00,close,T", "2026-04-01 08:00,open,T"]) == []
  expect warned_places(["2026-03-01 08:00,open,S1", "2026-03-01 09:00,close,S1"]) == []
}
