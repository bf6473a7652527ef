// Replays the log, to find each unbroken stretch that a node spent without power.
import time
import ./event_log { Event }
import ./grid { Change, Grid }
import ./network { Network }

// `day` is the local date of `start`.
pub data Outage { node: Size, day: time.Date, start: Moment, end: Moment }

pub fn Outage.length(self) -> Duration { @end - @start }

// When a node lost power.
pub data Onset { at: Moment, day: time.Date }

// An outage that's still going on where the log ends.
pub data Unfinished { node: Size, onset: Onset }

// `outages` are in the order in which they ended.
pub data Trace { outages: List<Outage>, unfinished: List<Unfinished> }

// `events` are in order of time, and the network is in its normal state before the first.
pub fn trace(network: Network, events: [Event]) -> Trace {
  var grid = Grid.new(network), outages = List<Outage>()
  var onsets = List<Onset?>.filled(network.nodes.size, none)
  for instant in events.chunks_by(event => event.at) {
    outages.append(advance(network, edit grid, edit onsets, instant))
  }

  var unfinished = List<Unfinished>()
  for node, onset in onsets {
    if onset is some(began) { unfinished.push(Unfinished { node, onset: began }) }
  }

  Trace { outages, unfinished }
}

// Applies the events that share one time, and returns the outages that they end. Power is only
// looked at once they've all been applied, so a state that lasts no time neither begins an outage
// nor breaks one in two.
fn advance(
  network: Network,
  edit grid: Grid,
  edit onsets: List<Onset?>,
  instant: [Event],
) -> List<Outage> {
  var touched = List<Size>()
  for event in instant {
    changed = grid.apply(event.change) catch contradiction {
      fail event.place.problem("\"{subject(network, event.change)}\" {contradiction.message}")
    }

    touched.append(changed)
  }

  now = instant[0]
  var ended = List<Outage>()
  for node in touched {
    if not grid.has_power(node) {
      if onsets[node] is none { onsets[node] = Onset { at: now.at, day: now.day } }
    } else if onsets[node].take() is some(onset) {
      ended.push(Outage { node, day: onset.day, start: onset.at, end: now.at })
    }
  }

  ended
}

fn subject(network: Network, change: Change) -> Str {
  match change {
    :open(switch) | :close(switch) => network.switches[switch].name
    :fault(node) | :repair(node) => network.nodes[node].name
  }
}
