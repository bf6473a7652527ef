// Decides each outage's cause as it begins. A row is a position in the log's events.
import ./attribution { cause_of, changes_before, is_fault_near, is_suspect, last_cut, loses_power }
import ./causes { Cause }
import ./event_log { Event }
import ./grid { Grid }
import ./network { Network }
import ./switching { faults_after }

part proofs/blame

pub type Blame {
  pub readonly events: [Event],
  has_causes: Bool,  // If no row has one, every outage is unknown, and there's nothing to track.
  last_cuts: List<Size?>,  // For each node, the last row that took it from power to none.
  last_faults: List<Size?>,  // For each node, its last fault row, whether or not that's repaired.
}

// For each open with no written cause that turns out to be a trip, the fault row that explains it.
pub type Trips = Map<Size, Size>

pub fn Blame.new(events: [Event], network: Network) -> Blame {
  claim result.is_at(network, events, 0)

  has_causes = events.any(event => event.cause is not none)
  size = if has_causes { network.nodes.size } else { 0 }
  Blame {
    events,
    has_causes,
    last_cuts: List<Size?>.filled(size, none),
    last_faults: List<Size?>.filled(size, none),
  }
}

// Takes note of the row that `grid` has just applied, by which it `changed` those nodes.
pub fn Blame.record(edit self, row: Size, grid: Grid, changed: [Size]) {
  proved require @is_at(grid.network, @events, row)
  proved require every node in 0..grid.network.nodes.size {
    (changed.has(node) and not grid.has_power(node))
      == loses_power(grid.network, @events, row, row + 1, node)
  }

  claim @is_at(grid.network, old @events, row + 1)

  if not @has_causes { return }
  if @events[row].change is :fault(node) { @last_faults[node] = row }
  for done, node in changed {
    invariant every n, cut in @last_cuts {
      cut
        == if changed[..done].has(n) and not grid.has_power(n) {
          some(row)
        } else {
          (old @last_cuts)[n]
        }
    }

    if not grid.has_power(node) { @last_cuts[node] = row }
  }
}

// Once all rows of one time are recorded, looks from each of the nodes that they `touched` whose
// outage `has_begun` just then. `start` is the first of those rows.
pub fn Blame.find_trips(
  self,
  grid: Grid,
  touched: [Size],
  has_begun: fn(Size) -> Bool,
  start: ProofOnly<Size>,
) -> Trips {
  proved require @follows(grid)
  proved require every node in touched { node < grid.network.nodes.size }
  proved require every node in 0..grid.network.nodes.size {
    (touched.has(node) and has_begun(node))
      == loses_power(grid.network, @events, start, grid.changes.size, node)
  }

  claim every node in 0..grid.network.nodes.size {
    @expected(node, result) == cause_of(grid.network, @events, start, grid.changes.size, node)
  }

  var trips = Trips()
  if not @has_causes {
    proof all_unknown(grid.network, @events, start, grid.changes.size)
    return trips
  }

  for done, node in touched {
    invariant are_suspects(trips, grid.network, @events, start, grid.changes.size)
    invariant every n in touched[..done] {
      if has_begun(n) {
        is_searched(trips, grid.network, @events, grid.changes.size, n)
      }
    }

    if not has_begun(node) { continue }
    row = @beginning_row(node)
    if @events[row].cause is none
        and @events[row].change is :open(opened)
        and @latest_fault_near(grid, node, opened) is some(fault) {
      trips[row] = max(fault, trips.get(row) else fault)
    }
  }

  proof trips_give_causes(self, trips, grid.network, start, grid.changes.size)
  trips
}

// Returns the cause of the outage that has just begun on the node.
pub fn Blame.cause(self, node: Size, trips: Trips) -> Cause {
  claim result == @expected(node, trips)

  if not @has_causes { return causes.unknown }
  row = @beginning_row(node)
  @events[trips.get(row) else row].cause else causes.unknown
}

fn Blame.beginning_row(self, node: Size) -> Size {
  @last_cuts[node] else panic("only a row can take a node's power")
}

// Looks on the node, and one switch away through the `opened` switch or a closed one.
fn Blame.latest_fault_near(self, grid: Grid, node: Size, opened: Size) -> Size? {
  proved require @has_causes and @follows(grid)
  claim is_latest_near(grid.network, @events, grid.changes.size, opened, node, result)

  var latest = @unrepaired_fault(grid, node)
  for done, switch in grid.network.switches_at[node] {
    invariant if latest is some(found) {
      is_fault_near(grid.network, @events, grid.changes.size, opened, node, found)
    }

    invariant @is_covered(grid, node, latest)
    invariant every each in grid.network.switches_at[node][..done] {
      if each == opened or grid.is_closed(each) {
        @is_covered(grid, grid.network.across(each, node), latest)
      }
    }

    if switch != opened and not grid.is_closed(switch) { continue }
    fault = @unrepaired_fault(grid, grid.network.across(switch, node)) else continue
    latest = max(fault, latest else fault)
  }

  latest
}

fn Blame.unrepaired_fault(self, grid: Grid, node: Size) -> Size? {
  if grid.has_fault(node) { @last_faults[node] } else { none }
}
