// The rule for an outage's cause. Only claims use these definitions, so they're slow and plain, and
// share no code with the Blame that they judge. A row is a position in the log's events.
import ./causes
import ./event_log { Event }
import ./grid { Change }
import ./network { Network }
import ./switching { faults_after, has_power_after, is_closed_after }

pub spec fn changes_before(events: [Event], row: Int) -> [Change] {
  if 0 <= row <= events.size { events[..row].map(event => event.change) } else { [] }
}

// Whether the node has power before the row `start`, and none once those up to `end` have happened.
pub spec fn loses_power(
  network: Network,
  events: [Event],
  start: Int,
  end: Int,
  node: Int,
) -> Bool {
  has_power_after(network, changes_before(events, start), node)
    and not has_power_after(network, changes_before(events, end), node)
}

// The last row before `end` that took the node from power to none.
pub spec fn last_cut(network: Network, events: [Event], end: Int, node: Int) -> Int? {
  decreases end

  if end <= 0 { return none }
  if loses_power(network, events, end - 1, end, node) { return end - 1 }
  last_cut(network, events, end - 1, node)
}

// Whether `place` is the node, or is one switch away through `opened` or a closed one.
pub spec fn is_near(
  network: Network,
  changes: [Change],
  opened: Int,
  node: Int,
  place: Int,
) -> Bool {
  place == node or any at, switch in network.switches {
    (at == opened or is_closed_after(network, changes, at))
      and ((switch.from == node and switch.to == place)
        or (switch.to == node and switch.from == place))
  }
}

// Whether the row `fault` is for a place near the node that still has a fault after the rows up to
// `end`.
pub spec fn is_fault_near(
  network: Network,
  events: [Event],
  end: Int,
  opened: Int,
  node: Int,
  fault: Int,
) -> Bool {
  fault < end
    and events.get(fault)?.change is some(:fault(place))
    and faults_after(changes_before(events, end), place) > 0
    and is_near(network, changes_before(events, end), opened, node, place)
}

// Whether `row` is an open, and `fault` is near a section whose outage it began. `start..end` are
// the rows of its time.
pub spec fn is_suspect(
  network: Network,
  events: [Event],
  start: Int,
  end: Int,
  row: Int,
  fault: Int,
) -> Bool {
  events.get(row)?.change is some(:open(opened)) and any node in 0..network.nodes.size {
    loses_power(network, events, start, end, node)
      and last_cut(network, events, end, node) == row
      and is_fault_near(network, events, end, opened, node, fault)
  }
}

// The cause of an outage that began on the node with the rows `start..end`.
pub spec fn cause_of(network: Network, events: [Event], start: Int, end: Int, node: Int) -> Int {
  opaque

  row = last_cut(network, events, end, node) else return causes.unknown
  if events.get(row)?.cause is some(written) { return written }
  fault = range_list(0, end)
      .find_last_where(each => is_suspect(network, events, start, end, row, each))
    else return causes.unknown
  events.get(fault)?.cause else causes.unknown
}

// The cause of the node's outage that began at this time. No row began the first outage of spare
// line, which has no power in the normal state.
pub spec fn cause_at(network: Network, events: [Event], node: Int, at: Moment) -> Int {
  opaque

  start = events.count(event => event.at < at)
  end = events.count(event => event.at <= at)
  if loses_power(network, events, start, end, node) {
    cause_of(network, events, start, end, node)
  } else {
    causes.unknown
  }
}
