import ./samples { date, warnings_from }

// Returns the threshold for 2026, if these were the SAIDI of the days just before it.
fn threshold_of(values: [F64], multiple: Multiple) -> Threshold {
  first_day = date("2026-01-01")
  var history = Map<Date, F64>()
  for at, saidi in values {
    history[first_day.plus_days(-1 - at) else panic("it's near")] = saidi
  }

  Threshold(history, first_day, multiple)
}

fn history_of(rows: Str) -> Map<Date, F64> {
  read_history([File { name: "past.csv", text: "date,saidi\n{rows}" }])
}

// The expected figures were worked out with Python's statistics.mean and statistics.stdev.
test "the threshold of a month with one day of zero" {
  month = [
    26.974, 0.956, 0.131, 1.292, 4.250, 0.119, 0.130, 12.883, 0.226, 13.864, 0.015, 1.788, 0.410,
    0.007, 1.124, 1.951, 0.329, 0.0, 0.281, 1.810, 0.250, 0.021, 1.233, 0.996, 0.162, 0.288, 0.535,
    0.291, 0.600, 1.750, 3.622,
  ]

  threshold = threshold_of(month, 2.5)
  expect threshold.day_count == 30
  expect threshold.mean.to_fixed(9) == "-0.555272304"
  expect threshold.deviation.to_fixed(9) == "1.904606100"
  expect threshold.saidi.to_fixed(9) == "67.103952405"
}

// The logarithms of x, xr and xr² have the mean ln(xr) and the deviation ln(r).
test "a day that equals the threshold isn't major, and one just above it is" {
  x = each(0.001, 0.3, 1.0, 7.0, 57.0)
  ratio = each(1.0, 2.0, 3.0, 10.0)
  multiple = each(0..4)
  threshold = threshold_of([x, x * ratio, x * ratio * ratio], F64(multiple))
  exact = x * ratio.powi(1 + multiple)
  expect not threshold.is_exceeded_by(exact)
  expect threshold.is_exceeded_by(exact * 1.000_000_001)
}

test "a day with no interruptions is never major" {
  expect not threshold_of([5e-324, 5e-324], 0).is_exceeded_by(0)
}

test "no day exceeds a threshold that's too large for a number" {
  expect not threshold_of([1, 100], 1e300).is_exceeded_by(F64.max_value())
}

test "the period's own days, and later ones, don't move its threshold" {
  history = history_of("2026-01-01,900\n2025-12-31,4\n2030-01-01,900\n2019-05-05,1")
  threshold = Threshold(history, date("2026-01-01"), 0)
  expect threshold.day_count == 2 and threshold.saidi.to_fixed(9) == "2.000000000"
}

test "one day has no deviation" {
  expect threshold_of([0, 3, 0], 2.5) fails Problem {
    message: "the threshold needs at least 2 days before 2026-01-01 with a SAIDI above zero, "
      + "and the history has 1",
  }
}

test "a history that's malformed, or has a day twice, is refused" {
  cell = each("", "-0.1", "nan", "inf", "1e999", "n/a")
  expect history_of("2025-01-01,{cell}") fails Problem {
    message: "past.csv:2: \"{cell}\" isn't a SAIDI, which is a number of minutes from 0 up",
  }

  expect history_of("2025-02-29,1") fails Problem {
    message: `past.csv:2: "2025-02-29" isn't a date such as 2026-03-01`,
  }

  expect history_of("2025-01-01,1\n2025-01-01,1") fails Problem {
    message: "past.csv:3: the history already has 2025-01-01",
  }
}

// Reads these rows as the files 1.csv, 2.csv and so on.
fn histories(texts: [Str], warn: fn([Warning]) = ignore) -> Map<Date, F64> {
  files = List.filled_by(texts.size, at => {
    File { name: "{at + 1}.csv", text: "date,saidi\n{texts[at]}" }
  })

  read_history(files, warn)
}

test "a day that an earlier history has is used once, however its SAIDI is written" {
  texts = [
    "2025-01-01,12\n2025-01-02,0",
    "2025-01-03,7",
    "2025-01-02,-0.0\n2025-01-04,1\n2025-01-01,1.20e1",
    "2025-01-04,1",
  ]

  expect histories(texts) == history_of("2025-01-01,12\n2025-01-02,0\n2025-01-03,7\n2025-01-04,1")
  expect warnings_from(warn => histories(texts, warn)) == [
    "3.csv: skipped 2 rows that repeat an earlier history, so check that it's the right file",
    "4.csv: skipped 1 row that repeats an earlier history, so check that it's the right file",
  ]
}

test "histories that disagree about a day are refused, in either order" {
  other = each("0", "13", "12.000000000000002")
  expect histories(["2025-01-01,12", "2025-01-02,5\n2025-01-01,{other}"]) fails Problem {
    message: "2.csv:3: the SAIDI for 2025-01-01 is {other} here, but 12 at 1.csv:2",
  }

  expect histories(["2025-01-01,{other}", "", "2025-01-01,12"]) fails Problem {
    message: "3.csv:2: the SAIDI for 2025-01-01 is 12 here, but {other} at 1.csv:2",
  }
}

test "a repeat is still refused if it's malformed, or is in its own file twice" {
  expect histories(["2025-01-01,1", "2025-01-01,n/a"]) fails Problem {
    message: `2.csv:2: "n/a" isn't a SAIDI, which is a number of minutes from 0 up`,
  }

  expect histories(["2025-01-01,1", "2025-01-01,1\n2025-01-01,1"]) fails Problem {
    message: "2.csv:3: the history already has 2025-01-01",
  }
}
