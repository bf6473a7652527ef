import ./samples { date, one_day_log, sample_events, sample_network, staged_restoration }

fn warnings_of(log: Str, shortest: Duration = 5m, day: Str = "2026-03-01") -> List<Text> {
  warnings(
    sample_network(),
    sample_events(log),
    Period { first: date(day), last: date(day) },
    shortest,
  )
}

test "a fault with no trip gets a warning, in its own period" {
  log = one_day_log(["10:00,fault,B", "10:05,repair,B"])
  expect warnings_of(log, each(0s, 5m)) == [
    `log.csv:2: the fault on "B" stays joined to live line by "S1", so a trip may be missing from the log`,
  ]

  expect warnings_of(log, day: "2026-03-02").is_empty()
}

test "a fault that's cut off or gone in time gets none" {
  expect warnings_of(staged_restoration, each(0s, 5m, 1h)).is_empty()
  expect warnings_of(one_day_log(["10:00,fault,B", each("10:00:01,open,S1", "10:04,repair,B")]))
    .is_empty()
}

test "a substation's own fault needs no trip" {
  expect warnings_of(one_day_log(["09:00,close,T", "10:00,fault,South"])).is_empty()
}
