// Sets the threshold for a major event day, from the daily SAIDI of the past.
import math
import time { Date }
import ./indices { Totals }
import ./input { Problem }

pub type Multiple = F64 where 0 <= it <= F64.max_value(), "has to be 0 or more"

// `mean` and `deviation` are those of the natural logarithms of `day_count` days' SAIDI.
pub data Threshold { saidi: F64, mean: F64, deviation: F64, multiple: Multiple, day_count: Size }
  where saidi >= 0

// Going through ln and exp can leave the threshold a few bits below its true value. This share of
// it is allowed for that, so that a day that only equals the threshold is never major.
const rounding_allowance = 1e-12

pub fn Threshold.is_exceeded_by(self, saidi: F64) -> Bool {
  claim if result { saidi > @saidi }
  claim if saidi > @saidi * 1.000_000_000_002 { result }

  saidi > @saidi * (1 + rounding_allowance)
}

// A day's SAIDI is that of the whole system, which has `served` customers.
pub fn Threshold.major_days(self, days: Map<Date, Totals>, served: Size) -> Set<Date> {
  claim every day: Date {
    result.has(day) == (days.get(day) is some(totals) and @is_exceeded_by(totals.saidi(served)))
  }

  var major = Set<Date>()
  for day, totals in days {
    if @is_exceeded_by(totals.saidi(served)) { major.add(day) }
  }

  major
}

// The SAIDI of each day that sets the threshold for a period that begins on `first_day`.
spec fn past_saidi(history: Map<Date, F64>, first_day: Date) -> [F64] {
  history.entry_list()
    .filter(entry => entry.key < first_day and entry.value > 0)
    .map(entry => entry.value)
}

// Works out the threshold for a period that begins on `first_day`.
pub fn Threshold.new(history: Map<Date, F64>, first_day: Date, multiple: Multiple) -> Threshold {
  // Every earlier day with a SAIDI above zero is used, once, and no other day is.
  claim fails == (past_saidi(history, first_day).size < 2)
  claim if succeeds {
    identical(result, Threshold.of(past_saidi(history, first_day), multiple))
  }

  past = history.entry_list().filter_map(entry => {
    if entry.key < first_day and entry.value > 0 { entry.value } else { none }
  })

  if past.size < 2 {
    fail Problem {
      message: "the threshold needs at least 2 days before {first_day} with a SAIDI above zero, "
        + "and the history has {past.size}",
    }
  }

  Threshold.of(past, multiple)
}

fn Threshold.of(past: [F64], multiple: Multiple) -> Threshold {
  require past.size >= 2

  logarithms = past.map(saidi => saidi.ln())
  day_count = logarithms.size
  mean = math.exact_sum(logarithms) / F64(day_count)
  squares = logarithms.map(logarithm => (logarithm - mean).powi(2))
  deviation = (math.exact_sum(squares) / F64(day_count - 1)).sqrt()
  Threshold { saidi: (mean + multiple * deviation).exp(), mean, deviation, multiple, day_count }
}
