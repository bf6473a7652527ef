// Warns of faults that the log leaves joined to live line. That's right for a broken conductor, but
// more often a breaker's or a fuse's trip is missing, and with it the outage of those upstream.
import ./counting { Period }
import ./event_log { Event }
import ./grid { Change, Grid }
import ./network { Network }
import ./warning { Warning }

// An unbroken stretch for which a faulted section is joined to live line. `since` is the event
// after which it began, as a position in the log, and `switch` is the one that feeds it by now.
data Feeding { since: Size, switch: Size }

// A section with a fault. `faults` are the positions in the log of those with no warning yet.
data Watch { faults: List<Size> = [], feeding: Feeding? = none }

data Finding { fault: Size, node: Size, feeding: Feeding }

// Returns at most one warning for each fault, in the log's order. `events` have been traced
// already, so they have no contradiction.
pub fn warnings(
  network: Network,
  events: [Event],
  period: Period,
  shortest: Duration,
) -> List<Warning> {
  var grid = Grid.new(network), watches = Map<Size, Watch>(), found = List<Finding>()
  var done = 0, has_period_begun = false
  for instant in events.chunks_by(event => event.at) {
    if instant[0].day >= period.first { has_period_begun = true }

    var touched = Set<Size>()
    for event in instant {
      changed = grid.apply(event.change) catch _ { panic("the log has been traced") }
      if event.change is :fault(node) and network.nodes[node].kind is not :substation {
        watches.get_or_insert(node, Watch {}).faults.push(done)
      }

      if not watches.is_empty() {
        each_affected(network, event.change, changed, node => {
          if watches.has(node) { touched.add(node) }
        })
      }

      done += 1
    }

    for node in touched {
      edit watch = watches[node]
      if has_period_begun {
        found.append(watch.take_overdue(node, events, instant[0].at, period, shortest))
      }

      watch.feeding = switch_feeding_fault(network, grid, node).map(switch => {
        Feeding { since: watch.feeding?.since else (done - 1), switch }
      })

      if not grid.has_fault(node) { _ = watches.swap_remove(node) }
    }
  }

  for node, edit watch in watches {
    found.append(watch.take_overdue(node, events, none, period, shortest))
  }

  found.sorted_by(finding => finding.fault).map(finding => finding.warning(network, events))
}

// Visits each node whose joining to live line may differ after `change`, by which the `changed`
// nodes lost or gained power.
fn each_affected(network: Network, change: Change, changed: [Size], visit: fn(Size)) {
  match change {
    :open(switch) | :close(switch) => {
      visit(network.switches[switch].from)
      visit(network.switches[switch].to)
    }
    :fault(node) | :repair(node) => visit(node)
  }

  for node in changed {
    for switch in network.switches_at[node] { visit(network.across(switch, node)) }
  }
}

// Removes and returns the faults that need a warning, if the section stays as it is until that
// time, or with none, for good.
fn Watch.take_overdue(
  edit self,
  node: Size,
  events: [Event],
  until: Moment?,
  period: Period,
  shortest: Duration,
) -> List<Finding> {
  feeding = @feeding else return []
  var overdue = List<Finding>()
  @faults.retain(at => {
    fault = events[at]
    is_overdue = fault.day <= period.last and match until {
      some(end) => is_too_long(fault.at, events[feeding.since].at, end, shortest)
      none => true
    }

    if is_overdue { overdue.push(Finding { fault: at, node, feeding }) }
    not is_overdue
  })

  overdue
}

// A trip is often logged a moment after its cause. So a fault has `shortest` in which to be cut
// off, and has that long again each time that it's joined to live line afterward.
fn is_too_long(fault: Moment, fed_from: Moment, fed_until: Moment, shortest: Duration) -> Bool {
  timed_from = max(fault, fed_from)
  fed_until > timed_from and fed_until - timed_from >= shortest
}

fn switch_feeding_fault(network: Network, grid: Grid, node: Size) -> Size? {
  if not grid.has_fault(node) { return none }
  network.switches_at[node].first_where(switch => {
    grid.is_closed(switch) and grid.has_power(network.across(switch, node))
  })
}

fn Finding.warning(self, network: Network, events: [Event]) -> Warning {
  (fault, since) = (events[@fault], events[@feeding.since])
  :fed_fault(
    fault.place,
    network.nodes[@node].name,
    network.switches[@feeding.switch].name,
    if since.at > fault.at { since.place } else { none },
  )
}
