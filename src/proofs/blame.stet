// Why a last cut and a last fault at each node are enough to find an outage's cause.
part of blame

spec fn is_fault_on(events: [Event], row: Int, node: Int) -> Bool {
  events.get(row)?.change is some(:fault(place)) and place == node
}

spec fn is_last_fault(events: [Event], end: Int, node: Int, found: Size?) -> Bool {
  (if found is some(last) { last < end and is_fault_on(events, last, node) })
    and every row in 0..end {
      if is_fault_on(events, row, node) { found is some(last) and row <= last }
    }
}

// The rows before `end` have been recorded.
pub spec fn Blame.is_at(self, network: Network, events: [Event], end: Int) -> Bool {
  identical(@events, events)
    and if @has_causes {
      @last_cuts.size == network.nodes.size
        and @last_faults.size == network.nodes.size
        and (every node, cut in @last_cuts { cut == last_cut(network, events, end, node) })
        and every node, fault in @last_faults { is_last_fault(events, end, node, fault) }
    } else {
      every event in events { event.cause is none }
    }
}

// `found` is the latest fault row that's near the node.
spec fn is_latest_near(
  network: Network,
  events: [Event],
  end: Int,
  opened: Int,
  node: Int,
  found: Size?,
) -> Bool {
  (if found is some(latest) { is_fault_near(network, events, end, opened, node, latest) })
    and every fault: Int {
      if is_fault_near(network, events, end, opened, node, fault) {
        found is some(latest) and fault <= latest
      }
    }
}

// The rows that the grid has applied have been recorded.
pub spec fn Blame.follows(self, grid: Grid) -> Bool {
  grid.changes == changes_before(@events, grid.changes.size)
    and @is_at(grid.network, @events, grid.changes.size)
}

// The place has no fault left, or none that's later than `found`.
spec fn Blame.is_covered(self, grid: Grid, place: Int, found: Size?) -> Bool {
  if faults_after(grid.changes, place) > 0 and @last_faults.get(place) is some(some(fault)) {
    found is some(latest) and fault <= latest
  }
}

// What `Blame.cause` returns.
pub spec fn Blame.expected(self, node: Int, trips: Trips) -> Int {
  if not @has_causes { return causes.unknown }
  some(some(row)) = @last_cuts.get(node) else return causes.unknown
  @events.get(trips.get(row) else row)?.cause else causes.unknown
}

spec fn are_suspects(
  trips: Trips,
  network: Network,
  events: [Event],
  start: Int,
  end: Int,
) -> Bool {
  every row: Size {
    if trips.get(row) is some(fault) {
      events.get(row)?.cause is none and is_suspect(network, events, start, end, row, fault)
    }
  }
}

// If an open with no cause began the node's outage, `trips` has a fault for it that's as late as
// any near the node.
spec fn is_searched(trips: Trips, network: Network, events: [Event], end: Int, node: Int) -> Bool {
  every row: Size {
    if last_cut(network, events, end, node) == row
        and events.get(row) is some(event)
        and event.cause is none
        and event.change is :open(opened) {
      every fault: Int {
        if is_fault_near(network, events, end, opened, node, fault) {
          trips.get(row) is some(latest) and fault <= latest
        }
      }
    }
  }
}

proof fn all_unknown(network: Network, events: [Event], start: Int, end: Int) {
  require every event in events { event.cause is none }
  claim every node in 0..network.nodes.size {
    cause_of(network, events, start, end, node) == causes.unknown
  }
}

proof fn trips_give_causes(blame: Blame, trips: Trips, network: Network, start: Int, end: Int) {
  require blame.has_causes, blame.is_at(network, blame.events, end)
  require are_suspects(trips, network, blame.events, start, end)
  require every node in 0..network.nodes.size {
    if loses_power(network, blame.events, start, end, node) {
      is_searched(trips, network, blame.events, end, node)
    }
  }

  claim every node in 0..network.nodes.size {
    blame.expected(node, trips) == cause_of(network, blame.events, start, end, node)
  }

  prove every node in 0..network.nodes.size {
    blame.expected(node, trips) == cause_of(network, blame.events, start, end, node)
  } by {
    if blame.last_cuts[node] is some(row) and blame.events.get(row)?.cause is none {
      if trips.get(row) is some(latest) {
        prove latest < end and range_list(0, end)[latest] == latest
      }
    }
  }
}
