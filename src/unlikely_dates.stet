// Warns of dates that could be right, but are likelier to be mistakes.
import time { YearMonth }
import zone { Zone }
import ./counting { Period }
import ./event_log { Event, time_text }
import ./network { Network }
import ./outages { Outage, Tally }

const long_days = 14

// Whether the outage needs a warning. It needn't count, since a mistyped start can be what moved it
// out of the period.
pub fn is_very_long(outage: Outage, network: Network, period: Period, clock: Zone) -> Bool {
  claim result
    == (network.nodes.get(outage.node)?.kind is some(:section(_, customers))
      and customers > 0
      and outage.end.micros() - outage.start.micros() > 20_160 * 60_000_000
      and outage.day <= period.last
      and clock.to_local(outage.end).date >= period.first)

  outage.length() > long_days * 24h
    and network.nodes[outage.node].customers() > 0
    and outage.day <= period.last
    and clock.to_local(outage.end).date >= period.first
}

// One warning stands for them all, since a single mistyped date can affect thousands of sections.
pub fn long_outages_warning(very_long: Tally, network: Network, local_zone: Zone?) -> Text? {
  longest = try very_long.longest
  (how_many, which) = match very_long.count {
    1 => ("1 outage lasts", "it")
    else => ("{very_long.count} outages last", "the longest")
  }

  (start, end) = (time_text(longest.start, local_zone), time_text(longest.end, local_zone))
  "{how_many} more than {long_days} days, so a date may be mistyped: {which} is from {start} to "
    + "{end}, on \"{network.nodes[longest.node].name}\""
}

// The wrong year's log would otherwise give a perfect report.
pub fn empty_period_warning(events: [Event], period: Period) -> Text? {
  claim (result is none) == any event in events { period.first <= event.day <= period.last }

  if events.any(event => period.has(event.day)) { return none }
  "the log has no events in the period, {period.first} to {period.last}"
}

// A month whose log was left out would otherwise count as one without outages.
pub fn empty_months_warning(events: [Event], period: Period) -> Text? {
  months = empty_months(events, period)
  first = try months.first()
  (how_many, which) = match months.size {
    1 => ("1 whole month", "it")
    else => ("{months.size} whole months", "the first")
  }

  "nothing is logged in {how_many} of the period, so a log may be missing: {which} is {first}"
}

spec fn has_event(events: [Event], month: YearMonth) -> Bool {
  any event in events {
    event.day.year == month.year and event.day.month == month.month
  }
}

// Returns the months that lie wholly in the period and have no event's day, in order.
fn empty_months(events: [Event], period: Period) -> List<YearMonth> {
  claim every month: YearMonth {
    result.has(month)
      == (period.first <= month.first_day()
        and month.last_day() <= period.last
        and not has_event(events, month))
  }

  var logged = Set<YearMonth>()
  for done, event in events {
    invariant every month: YearMonth { logged.has(month) == has_event(events[..done], month) }

    logged.add(event.day.year_month())
  }

  (first, last) = (period.first.year_month(), period.last.year_month())
  months = first.through(last)
  prove months.size == first.months_until(last) + 1
  prove every at, month in months { first.months_until(month) == at }
  prove every month: YearMonth {
    if period.first <= month.first_day() and month.last_day() <= period.last {
      months.get(first.months_until(month)) == month and months.has(month)
    }
  }

  months.filter(month => {
    period.has(month.first_day()) and period.has(month.last_day()) and not logged.has(month)
  })
}
