// Warns of ties that the log leaves closed. If the row that opened one is missing, the sections on
// either side seem to have a second supply, which hides their later outages.
import ./counting { Period }
import ./event_log { Event }
import ./network { Network }
import ./warning { Warning }

// Returns at most one warning for each tie, in the network's order. `events` are in order of time.
pub fn warnings(network: Network, events: [Event], period: Period) -> List<Warning> {
  var found = List<Warning>()
  for tie, closing in left_closed(network, events, period) {
    at = closing else continue
    found.push(:closed_tie(events[at].place, network.switches[tie].name))
  }

  found
}

// The position of the last event that opens or closes the switch.
spec fn last_switching(events: [Event], switch: Int) -> Int? {
  claim if result is some(at) { 0 <= at < events.size }

  last = events.last() else return none
  if last.change is :open(moved) | :close(moved) and moved == switch { return events.size - 1 }
  last_switching(events[..events.size - 1], switch)
}

spec fn warned_row(network: Network, events: [Event], period: Period, switch: Int) -> Int? {
  at = try last_switching(events, switch)
  is_tie = network.switches.get(switch)?.is_normally_closed == false
  if is_tie and events[at].change is :close(_) and events[at].day <= period.last {
    at
  } else {
    none
  }
}

// For each switch, returns the position of the event that last closed it, if it needs a warning.
fn left_closed(network: Network, events: [Event], period: Period) -> List<Size?> {
  claim result.size == network.switches.size
  claim every switch, found in result { found == warned_row(network, events, period, switch) }

  var closings: List<Size?> = List.filled(network.switches.size, none)
  for at, event in events {
    invariant every each, found in closings {
      found == warned_row(network, events[..at], period, each)
    }

    match event.change {
      :close(switch)
        if not network.switches[switch].is_normally_closed and event.day <= period.last =>
          closings[switch] = at
      :open(switch) | :close(switch) => closings[switch] = none
      :fault(_) | :repair(_) => {}
    }
  }

  closings
}
