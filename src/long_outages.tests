import ./gaps { from_january, warnings_of }

fn is_warned_of(start: Str, end: Str) -> Bool {
  warnings_of(["{start},open,S2", "{end},close,S2"]).any(warning => warning.contains("14 days"))
}

test "an outage gets a warning if more than 14 days really passed" {
  expect not is_warned_of("2026-06-01 10:00", "2026-06-15 10:00")
  expect is_warned_of("2026-06-01 10:00", "2026-06-15 10:00:00.000001")

  // The clocks go forward on March 8, and back on November 1.
  expect not is_warned_of("2026-03-01 10:00", "2026-03-15 11:00")
  expect is_warned_of("2026-10-25 10:00", "2026-11-08 09:01")
}

test "a very long outage has to reach the period, by local days" {
  expect is_warned_of("2025-03-01 10:00", "2026-01-01 00:00")
  expect not is_warned_of("2025-03-01 10:00", "2025-12-31 23:59:59.999999")
  expect is_warned_of("2026-12-31 23:59:59.999999", "2027-03-01 10:00")
  expect not is_warned_of("2027-01-01 00:00", "2027-03-01 10:00")
}

test "it needs customers, but needn't be long enough to count" {
  expect warnings_of(["2026-06-01 10:00,open,SX", "2026-07-01 10:00,close,SX"])
    == [from_january(10)]
  expect warnings_of(["2026-06-01 10:00,open,S2", "2026-07-01 10:00,close,S2"], shortest: 1000h)
    == [
      "1 outage lasts more than 14 days, so a date may be mistyped: it is from "
        + `2026-06-01 10:00:00-05:00 to 2026-07-01 10:00:00-05:00, on "C"`,
      from_january(10),
    ]
}

test "a tie goes to the earliest outage, and then to the first section in the files" {
  july = [
    "2026-07-01 10:00,fault,C",
    "2026-07-01 10:00,open,S1",
    "2026-07-21 10:00,repair,C",
    "2026-07-21 10:00,close,S1",
  ]
  expect warnings_of(july) == [
    "2 outages last more than 14 days, so a date may be mistyped: the longest is from "
      + `2026-07-01 10:00:00-05:00 to 2026-07-21 10:00:00-05:00, on "B"`,
    from_january(11),
  ]

  june = ["2026-06-01 10:00,open,CB2", "2026-06-21 10:00,close,CB2"]
  expect warnings_of(july[..] + june[..]) == [
    "3 outages last more than 14 days, so a date may be mistyped: the longest is from "
      + `2026-06-01 10:00:00-05:00 to 2026-06-21 10:00:00-05:00, on "D"`,
    from_january(10),
  ]
}

test "an outage that runs right through a period with no events gets both warnings" {
  warnings = warnings_of(["2025-03-01 10:00,open,S2", "2027-03-01 10:00,close,S2"])
  expect warnings.size == 2
    and warnings[0].contains("14 days")
    and warnings[1].contains("no events")
}
