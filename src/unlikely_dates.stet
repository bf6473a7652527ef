// Warns of dates that could be right, but are likelier to be mistakes.
import time { YearMonth }
import zone { Zone }
import ./counting { Period }
import ./event_log { Event, time_text }
import ./network { Network }
import ./outages { Outage, Tally }
import ./warning { Warning }

pub const long_days = 14

// Whether the outage needs a warning. It needn't count, since a mistyped start can be what moved it
// out of the period.
pub fn is_very_long(outage: Outage, network: Network, period: Period, clock: Zone) -> Bool {
  claim result
    == (network.nodes.get(outage.node)?.kind is some(:section(_, customers))
      and customers > 0
      and outage.end.micros() - outage.start.micros() > 20_160 * 60_000_000
      and outage.day <= period.last
      and clock.to_local(outage.end).date >= period.first)

  outage.length() > long_days * 24h
    and network.nodes[outage.node].customers() > 0
    and outage.day <= period.last
    and clock.to_local(outage.end).date >= period.first
}

// One warning stands for them all, since a single mistyped date can affect thousands of sections.
pub fn long_outage_warnings(
  very_long: Tally,
  network: Network,
  local_zone: Zone?,
) -> List<Warning> {
  longest = very_long.longest else return []
  (start, end) = (time_text(longest.start, local_zone), time_text(longest.end, local_zone))
  [:long_outages(very_long.count, start, end, network.nodes[longest.node].name)]
}

// The wrong year's log would otherwise give a perfect report, and a month whose log was left out
// would count as one without outages.
pub fn gap_warnings(events: [Event], period: Period) -> List<Warning> {
  claim result.any(warning => warning is :empty_period(_))
    == not any event in events { period.first <= event.day <= period.last }

  // All of an empty period's months are empty too, so a second warning would add nothing.
  if not events.any(event => period.has(event.day)) { return [:empty_period(period)] }

  months = empty_months(events, period)
  first = months.first() else return []
  [:empty_months(months.size, first)]
}

spec fn has_event(events: [Event], month: YearMonth) -> Bool {
  any event in events {
    event.day.year == month.year and event.day.month == month.month
  }
}

// Returns the months that lie wholly in the period and have no event's day, in order.
fn empty_months(events: [Event], period: Period) -> List<YearMonth> {
  claim every month: YearMonth {
    result.has(month)
      == (period.first <= month.first_day()
        and month.last_day() <= period.last
        and not has_event(events, month))
  }

  var logged = Set<YearMonth>()
  for done, event in events {
    invariant every month: YearMonth { logged.has(month) == has_event(events[..done], month) }

    logged.add(event.day.year_month())
  }

  (first, last) = (period.first.year_month(), period.last.year_month())
  months = first.through(last)
  prove months.size == first.months_until(last) + 1
  prove every at, month in months { first.months_until(month) == at }
  prove every month: YearMonth {
    if period.first <= month.first_day() and month.last_day() <= period.last {
      months.get(first.months_until(month)) == month and months.has(month)
    }
  }

  months.filter(month => {
    period.has(month.first_day()) and period.has(month.last_day()) and not logged.has(month)
  })
}
