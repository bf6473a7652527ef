// Warns of faults that the log leaves joined to live line. That's right for a broken conductor, but
// more often a breaker's or a fuse's trip is missing, and with it the outage of those upstream.
import ./counting { Period }
import ./event_log { Event }
import ./grid { Grid }
import ./network { Network }

// Looks at each of the period's faults once `shortest` has passed, since a trip is often logged a
// moment after its fault. `events` have been traced already, so they have no contradiction.
pub fn warnings(
  network: Network,
  events: [Event],
  period: Period,
  shortest: Duration,
) -> List<Text> {
  var grid = Grid.new(network), applied = 0, found = List<Text>()
  for fault in events {
    :fault(node) = fault.change else continue
    if not period.has(fault.day) or network.nodes[node].kind is :substation { continue }

    while events.get(applied) is some(next)
        and (next.at <= fault.at or next.at - fault.at < shortest) {
      _ = grid.apply(next.change) catch _ { panic("the log has been traced") }
      applied += 1
    }

    switch = switch_feeding_fault(network, grid, node) else continue
    found.push(
      "{fault.place}: the fault on \"{network.nodes[node].name}\" stays joined to live line by "
        + "\"{network.switches[switch].name}\", so a trip may be missing from the log"
    )
  }

  found
}

fn switch_feeding_fault(network: Network, grid: Grid, node: Size) -> Size? {
  if not grid.has_fault(node) { return none }
  network.switches_at[node].first_where(switch => {
    grid.is_closed(switch) and grid.has_power(network.across(switch, node))
  })
}
