// What a list of changes does to a network that began in its normal state. Only claims use these
// definitions, so they're slow and plain, and share no code with the grid that they judge.
import ./grid { Change }
import ./network { Network }

// A switch is as the last change to it left it.
pub spec fn is_closed_after(network: Network, changes: [Change], switch: Int) -> Bool {
  match changes.last() {
    none => network.switches.get(switch)?.is_normally_closed == true
    some(:open(at)) if at == switch => false
    some(:close(at)) if at == switch => true
    else => is_closed_after(network, changes[..changes.size - 1], switch)
  }
}

pub spec fn faults_after(changes: [Change], node: Int) -> Int {
  changes.count(change => change is :fault(at) and at == node)
    - changes.count(change => change is :repair(at) and at == node)
}

// Whether `next` can't have happened after these changes.
pub spec fn contradicts(network: Network, changes: [Change], next: Change) -> Bool {
  match next {
    :open(switch) => not is_closed_after(network, changes, switch)
    :close(switch) => is_closed_after(network, changes, switch)
    :fault(_) => false
    :repair(node) => faults_after(changes, node) == 0
  }
}

// Whether power can reach the node from a substation through at most `hops` closed switches, with
// no fault on the way.
pub spec fn is_reached(network: Network, changes: [Change], node: Int, hops: Int) -> Bool {
  decreases hops

  if not 0 <= node < network.nodes.size or faults_after(changes, node) != 0 { return false }
  if network.nodes[node].kind is :substation { return true }
  hops > 0 and any at, switch in network.switches {
    is_closed_after(network, changes, at)
      and ((switch.to == node and is_reached(network, changes, switch.from, hops - 1))
        or (switch.from == node and is_reached(network, changes, switch.to, hops - 1)))
  }
}

pub spec fn has_power_after(network: Network, changes: [Change], node: Int) -> Bool {
  opaque

  any hops: Size { is_reached(network, changes, node, hops) }
}
