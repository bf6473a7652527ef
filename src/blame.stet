// Decides each outage's cause as it begins. A row is a position in the log's events.
import ./causes { Cause }
import ./event_log { Event }
import ./grid { Grid }

pub type Blame {
  events: [Event],
  has_causes: Bool,  // If no row has one, every outage is unknown, and there's nothing to track.
  last_cuts: List<Size?>,  // For each node, the last row that took it from power to none.
  last_faults: List<Size?>,  // For each node, its last fault row, whether or not that's repaired.
}

// For each open with no written cause that turns out to be a trip, the fault row that explains it.
pub type Trips = Map<Size, Size>

pub fn Blame.new(events: [Event], node_count: Size) -> Blame {
  has_causes = events.any(event => event.cause is not none)
  size = if has_causes { node_count } else { 0 }
  Blame {
    events,
    has_causes,
    last_cuts: List<Size?>.filled(size, none),
    last_faults: List<Size?>.filled(size, none),
  }
}

// Takes note of the row that `grid` has just applied, by which it `changed` those nodes.
pub fn Blame.record(edit self, row: Size, grid: Grid, changed: [Size]) {
  if not @has_causes { return }
  if @events[row].change is :fault(node) { @last_faults[node] = row }
  for node in changed {
    if not grid.has_power(node) { @last_cuts[node] = row }
  }
}

// Once all rows of one time are recorded, looks from each of the nodes that they `touched` whose
// outage `has_begun` just then.
pub fn Blame.find_trips(self, grid: Grid, touched: [Size], has_begun: fn(Size) -> Bool) -> Trips {
  var trips = Trips()
  if not @has_causes { return trips }
  for node in touched {
    if not has_begun(node) { continue }
    row = @last_cut(node)
    if @events[row].cause is none
        and @events[row].change is :open(opened)
        and @latest_fault_near(grid, node, opened) is some(fault) {
      trips[row] = max(fault, trips.get(row) else fault)
    }
  }

  trips
}

// Returns the cause of the outage that has just begun on the node.
pub fn Blame.cause(self, node: Size, trips: Trips) -> Cause {
  if not @has_causes { return causes.unknown }
  row = @last_cut(node)
  @events[trips.get(row) else row].cause else causes.unknown
}

fn Blame.last_cut(self, node: Size) -> Size {
  @last_cuts[node] else panic("only a row can take a node's power")
}

// Looks on the node, and one switch away through the `opened` switch or a closed one.
fn Blame.latest_fault_near(self, grid: Grid, node: Size, opened: Size) -> Size? {
  var latest = @unrepaired_fault(grid, node)
  for switch in grid.network.switches_at[node] {
    if switch != opened and not grid.is_closed(switch) { continue }
    fault = @unrepaired_fault(grid, grid.network.across(switch, node)) else continue
    latest = max(fault, latest else fault)
  }

  latest
}

fn Blame.unrepaired_fault(self, grid: Grid, node: Size) -> Size? {
  if grid.has_fault(node) { @last_faults[node] } else { none }
}
