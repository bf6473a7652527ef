import ./samples { date, sample_history }

// Returns the threshold for 2026, if these were the SAIDI of the days just before it.
fn threshold_of(values: [F64], multiple: Multiple) -> Threshold {
  first_day = date("2026-01-01")
  var history = Map<Date, F64>()
  for at, saidi in values {
    history[first_day.plus_days(-1 - at) else panic("it's near")] = saidi
  }

  Threshold(history, first_day, multiple)
}

// The expected figures were worked out with Python's statistics.mean and statistics.stdev.
test "the threshold of a month with one day of zero" {
  month = [
    26.974, 0.956, 0.131, 1.292, 4.250, 0.119, 0.130, 12.883, 0.226, 13.864, 0.015, 1.788, 0.410,
    0.007, 1.124, 1.951, 0.329, 0.0, 0.281, 1.810, 0.250, 0.021, 1.233, 0.996, 0.162, 0.288, 0.535,
    0.291, 0.600, 1.750, 3.622,
  ]

  threshold = threshold_of(month, 2.5)
  expect threshold.day_count == 30
  expect threshold.mean.to_fixed(9) == "-0.555272304"
  expect threshold.deviation.to_fixed(9) == "1.904606100"
  expect threshold.saidi.to_fixed(9) == "67.103952405"
}

// The logarithms of x, xr and xr² have the mean ln(xr) and the deviation ln(r).
test "a day that equals the threshold isn't major, and one just above it is" {
  x = each(0.001, 0.3, 1.0, 7.0, 57.0)
  ratio = each(1.0, 2.0, 3.0, 10.0)
  multiple = each(0..4)
  threshold = threshold_of([x, x * ratio, x * ratio * ratio], F64(multiple))
  exact = x * ratio.powi(1 + multiple)
  expect not threshold.is_exceeded_by(exact)
  expect threshold.is_exceeded_by(exact * 1.000_000_001)
}

test "a day with no interruptions is never major" {
  expect not threshold_of([5e-324, 5e-324], 0).is_exceeded_by(0)
}

test "no day exceeds a threshold that's too large for a number" {
  expect not threshold_of([1, 100], 1e300).is_exceeded_by(F64.max_value())
}

test "the period's own days, and later ones, don't move its threshold" {
  history = sample_history("2026-01-01,900\n2025-12-31,4\n2030-01-01,900\n2019-05-05,1")
  threshold = Threshold(history, date("2026-01-01"), 0)
  expect threshold.day_count == 2 and threshold.saidi.to_fixed(9) == "2.000000000"
}

test "one day has no deviation" {
  expect threshold_of([0, 3, 0], 2.5) fails Problem {
    message: "the threshold needs at least 2 days before 2026-01-01 with a SAIDI above zero, "
      + "and the history has 1",
  }
}
