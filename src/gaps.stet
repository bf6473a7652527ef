// Warns of a period, or of whole months in it, with no events. The wrong year's log would otherwise
// give a perfect report, and a month whose log was left out would count as one without outages.
import time { YearMonth }
import ./counting { Period }
import ./event_log { Event }
import ./warning { Warning }

// Returns at most one warning.
pub fn warnings(events: [Event], period: Period) -> List<Warning> {
  claim result.any(warning => warning is :empty_period(_))
    == not any event in events { period.first <= event.day <= period.last }

  // All of an empty period's months are empty too, so a second warning would add nothing.
  if not events.any(event => period.has(event.day)) { return [:empty_period(period)] }

  months = empty_months(events, period)
  first = months.first() else return []
  [:empty_months(months.size, first)]
}

spec fn has_event(events: [Event], month: YearMonth) -> Bool {
  any event in events {
    event.day.year == month.year and event.day.month == month.month
  }
}

// Returns the months that lie wholly in the period and have no event's day, in order.
fn empty_months(events: [Event], period: Period) -> List<YearMonth> {
  claim every month: YearMonth {
    result.has(month)
      == (period.first <= month.first_day()
        and month.last_day() <= period.last
        and not has_event(events, month))
  }

  var logged = Set<YearMonth>()
  for done, event in events {
    invariant every month: YearMonth { logged.has(month) == has_event(events[..done], month) }

    logged.add(event.day.year_month())
  }

  (first, last) = (period.first.year_month(), period.last.year_month())
  months = first.through(last)
  prove months.size == first.months_until(last) + 1
  prove every at, month in months { first.months_until(month) == at }
  prove every month: YearMonth {
    if period.first <= month.first_day() and month.last_day() <= period.last {
      months.get(first.months_until(month)) == month and months.has(month)
    }
  }

  months.filter(month => {
    period.has(month.first_day()) and period.has(month.last_day()) and not logged.has(month)
  })
}
