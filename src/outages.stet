// Replays the log, to find each unbroken stretch that a node spent without power.
import time
import ./attribution { cause_at, cause_of, changes_before, loses_power }
import ./blame { Blame }
import ./causes { Cause }
import ./event_log { Event, is_in_order }
import ./grid { Change, Grid }
import ./network { Network }
import ./switching { contradicts, has_power_after }

part proofs/outages

// `day` is the local date of `start`.
pub data Outage { node: Size, day: time.Date, start: Moment, end: Moment, cause: Cause }

pub fn Outage.length(self) -> Duration { @end - @start }

// When a node lost power, and why.
pub data Onset { at: Moment, day: time.Date, cause: Cause }

fn Onset.of(event: Event, cause: Cause) -> Onset { Onset { at: event.at, day: event.day, cause } }

// An outage that's still going on where the log ends.
pub data Unfinished { node: Size, onset: Onset }

// `outages` are all that ended, in that order.
pub data Trace { outages: ProofOnly<List<Outage>>, unfinished: List<Unfinished> }

spec fn changes_of(events: [Event]) -> [Change] { events.map(event => event.change) }

// Whether one of the events can't have happened after the `earlier` changes and those before it.
spec fn has_contradiction(network: Network, earlier: [Change], events: [Event]) -> Bool {
  any at, event in events {
    contradicts(network, earlier + changes_of(events[..at]), event.change)
  }
}

// Whether the node has power once all the events up to this time, in microseconds, have happened.
spec fn has_power_at(network: Network, events: [Event], node: Int, micros: Int) -> Bool {
  opaque

  has_power_after(network, changes_of(events.filter(event => event.at.micros() <= micros)), node)
}

// Whether the node lost power just then, on that day. Spare line, which has no power in the normal
// state, is out from the first event.
spec fn is_onset(network: Network, events: [Event], node: Int, at: Moment, day: time.Date) -> Bool {
  events.any(event => event.at == at and event.day == day)
    and if at == events[0].at and not has_power_after(network, [], node) {
      true
    } else {
      has_power_at(network, events, node, at.micros() - 1)
        and not has_power_at(network, events, node, at.micros())
    }
}

spec fn is_whole(network: Network, events: [Event], outage: Outage) -> Bool {
  outage.node < network.nodes.size
    and is_onset(network, events, outage.node, outage.start, outage.day)
    and outage.start <= outage.end
    and (outage.start < outage.end or not has_power_after(network, [], outage.node))
    and has_power_at(network, events, outage.node, outage.end.micros())
}

spec fn Outage.covers(self, node: Int, micros: Int) -> Bool {
  @node == node and @start.micros() <= micros < @end.micros()
}

spec fn Unfinished.covers(self, node: Int, micros: Int) -> Bool {
  @node == node and @onset.at.micros() <= micros
}

// Passes the outages that end at each of the log's times to `handle`, and stores none, since there
// can be far more of them than events. The network is in its normal state before the first event.
pub fn trace(network: Network, events: [Event], handle: fn([Outage])) -> Trace {
  proved require is_in_order(events)
  claim fails == has_contradiction(network, [], events)

  // From the first event on, each moment that a node spends without power is in exactly one outage,
  // and each moment with power is in none.
  claim if succeeds and events.size > 0 {
    every node in 0..network.nodes.size {
      every micros: Int {
        if micros >= events[0].at.micros() {
          result.outages.count(outage => outage.covers(node, micros))
              + result.unfinished.count(outage => outage.covers(node, micros))
            == if has_power_at(network, events, node, micros) { 0 } else { 1 }
        }
      }
    }
  }

  // No outage is in pieces: each begins when its node loses power, and ends when it gets it back.
  claim if succeeds {
    every outage in result.outages { is_whole(network, events, outage) }
  }

  claim if succeeds {
    every out in result.unfinished {
      out.node < network.nodes.size
        and is_onset(network, events, out.node, out.onset.at, out.onset.day)
    }
  }

  // Each has the cause that the rule gives for its beginning.
  claim if succeeds {
    every outage in result.outages {
      outage.cause == cause_at(network, events, outage.node, outage.start)
    }
  }

  first = events.first() else return Trace { outages: proof_only([]), unfinished: [] }
  var grid = Grid.new(network), blame = Blame(events, network)
  spec var outages = List<Outage>()

  // Spare line may have no power in the normal state. It's out from where the log begins.
  var onsets = List<Onset?>.filled_by(network.nodes.size, node => {
    if grid.has_power(node) { none } else { Onset.of(first, causes.unknown) }
  })

  proof spare_line_is_unknown(network, events)

  var done = 0
  while done < events.size {
    // The grid has had just the events that are done.
    invariant identical(grid.network, network) and grid.changes == changes_of(events[..done])
    invariant are_onsets(network, events, done, onsets)
    invariant blame.is_at(network, events, done) and are_explained(network, events, onsets)
    invariant every outage in outages {
      outage.cause == cause_at(network, events, outage.node, outage.start)
    }

    // Until the next event, each dark moment is in an outage that has ended, or in an open one.
    invariant is_covered(network, events, done, onsets, outages)

    next = instant_end(events, done)
    proof contradiction_joins(network, events, done, next)
    spec before = onsets
    ended = advance(network, edit grid, edit blame, edit onsets, done, events[done..next])
    prove grid.changes == changes_of(events[..next])
    proof one_more_instant(network, events, done, next, before, onsets, outages, ended)
    proof still_explained(network, events, done, next, before, onsets)
    spec outages += ended
    handle(ended)
    done = next
  }

  var unfinished = List<Unfinished>()
  for node, onset in onsets {
    invariant every n in 0..onsets.size {
      every micros: Int {
        unfinished.count(out => out.covers(n, micros))
          == if n < node { open_count(onsets[n], micros) } else { 0 }
      }
    }

    if onset is some(began) { unfinished.push(Unfinished { node, onset: began }) }
  }

  Trace { outages: proof_only(outages), unfinished }
}

// Returns where the run of events that share the time of `events[start]` ends.
fn instant_end(events: [Event], start: Size) -> Size {
  require start < events.size
  claim start < result <= events.size
  claim every at in start..result { events[at].at == events[start].at }
  claim result == events.size or events[result].at != events[start].at

  var end = start + 1
  while end < events.size and events[end].at == events[start].at { end += 1 }
  end
}

// A node has an onset exactly while it has no power.
spec fn is_in_step(grid: Grid, onsets: [Onset?]) -> Bool {
  onsets.size == grid.node_count()
    and every node, onset in onsets { (onset is none) == grid.has_power(node) }
}

// Applies the events that share one time, which begin at `first_row` of the log, and returns the
// outages that they end. Power is only looked at once they've all been applied, so a state that
// lasts no time neither begins an outage nor breaks one in two.
fn advance(
  network: Network,
  edit grid: Grid,
  edit blame: Blame,
  edit onsets: List<Onset?>,
  first_row: Size,
  instant: [Event],
) -> List<Outage> {
  proved require is_in_step(grid, onsets)
  proved require blame.follows(grid) and first_row == grid.changes.size
  proved require first_row + instant.size <= blame.events.size
    and instant == blame.events[first_row..first_row + instant.size]
  claim if succeeds {
    blame.is_at(grid.network, old blame.events, first_row + instant.size)
  }

  claim if succeeds { is_in_step(grid, onsets) }
  claim identical(grid.network, old grid.network)
  claim if succeeds { grid.changes == old grid.changes + changes_of(instant) }
  claim fails == has_contradiction(grid.network, old grid.changes, instant)

  // An outage begins when power is lost, and keeps that beginning through every later step.
  claim if succeeds {
    every node, before in old onsets {
      grid.has_power(node)
        or onsets[node] == before
        or (onsets[node] is some(onset)
          and before is none
          and onset.at == instant[0].at
          and onset.day == instant[0].day
          and onset.cause
            == cause_of(grid.network, old blame.events, first_row, first_row + instant.size, node))
    }
  }

  // It's returned once, when that node's own power is back, and runs from its beginning until now.
  claim if succeeds {
    every node, before in old onsets {
      result.count(outage => outage.node == node)
        == if before is not none and grid.has_power(node) { 1 } else { 0 }
    }
  }

  claim if succeeds {
    every outage in result {
      outage.node < onsets.size
        and (old onsets)[outage.node]
          == Onset { at: outage.start, day: outage.day, cause: outage.cause }
        and outage.end == instant[0].at
    }
  }

  var touched = List<Size>()
  for applied, event in instant {
    invariant grid.changes == old grid.changes + changes_of(instant[..applied])
    invariant not has_contradiction(grid.network, old grid.changes, instant[..applied])

    // The causes are tracked up to the same row as the grid.
    invariant blame.is_at(grid.network, old blame.events, first_row + applied)

    // Only a touched node can be out of step, so the loop below needn't visit any other.
    invariant every node, onset in onsets {
      (onset is none) == grid.has_power(node) or touched.has(node)
    }

    changed = grid.apply(event.change) catch contradiction {
      fail event.place.problem("\"{subject(network, event.change)}\" {contradiction.message}")
    }

    blame.record(first_row + applied, grid, changed)

    // Many events at one time can touch the same nodes over and over.
    touched.append(changed)
    if touched.size > 2 * onsets.size { touched = List<Size>.filled_by(onsets.size, node => node) }
  }

  now = instant[0]
  trips = blame.find_trips(
    grid,
    touched,
    node => onsets[node] is none and not grid.has_power(node),
    proof_only(first_row),
  )
  var ended = List<Outage>()
  for done, node in touched {
    invariant every n, onset in onsets {
      (onset is none) == grid.has_power(n) or touched[done..].has(n)
    }

    invariant every n, before in old onsets {
      onsets[n] == before
        or if grid.has_power(n) {
          onsets[n] is none
        } else {
          before is none
            and onsets[n] is some(onset)
            and onset.at == now.at
            and onset.day == now.day
            and onset.cause == blame.expected(n, trips)
        }
    }

    invariant every n, before in old onsets {
      ended.count(outage => outage.node == n)
        == if before is not none and onsets[n] is none { 1 } else { 0 }
    }

    if not grid.has_power(node) {
      if onsets[node] is none { onsets[node] = Onset.of(now, blame.cause(node, trips)) }
    } else if onsets[node].take() is some(onset) {
      ended.push(Outage { node, day: onset.day, start: onset.at, end: now.at, cause: onset.cause })
    }
  }

  ended
}

fn subject(network: Network, change: Change) -> Str {
  match change {
    :open(switch) | :close(switch) => network.switches[switch].name
    :fault(node) | :repair(node) => network.nodes[node].name
  }
}
