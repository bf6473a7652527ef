// Warns of dates that could be right, but are likelier to be mistakes.
import ./counting { Period }
import ./event_log { Event }

// The wrong year's log would otherwise give a perfect report.
pub fn empty_period_warning(events: [Event], period: Period) -> Text? {
  claim (result is none) == any event in events { period.first <= event.day <= period.last }

  if events.any(event => period.has(event.day)) { return none }
  "the log has no events in the period, {period.first} to {period.last}"
}
