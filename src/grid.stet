// Traces which nodes have power, as switches move and faults come and go.
//
// Each node with power has a rank, and is either a substation or joined to a node of lower rank, so
// a loop that's cut off can't keep itself alive. A change then only has to visit the nodes that
// depend on it, and not the whole network.
import ./network { Network }
import ./switching { contradicts, faults_after, has_power_after, is_closed_after, is_reached }

part proofs/grid

// The numbers are positions in the network's switches, or for a fault or a repair, in its nodes.
pub type Change = open(Size) | close(Size) | fault(Size) | repair(Size)

pub table Contradiction | message: Str {
  already_open          | "is already open"
  already_closed        | "is already closed"
  no_fault              | "has no fault to repair"
}

// A storm can break a section in several places, so faults are counted.
data Conditions { is_closed: List<Bool>, fault_counts: List<Size> }

pub type Grid {
  pub readonly network: read Network,
  pub readonly changes: ProofOnly<List<Change>>,  // All that have been made so far.
  conditions: Conditions,
  ranks: List<Size?>,  // A node without power has none.
}
  claim fits(@network, @conditions, @ranks)
  claim @conditions.result_from(@network, @changes)
  claim every node in 0..@ranks.size { is_backed(@network, @conditions, @ranks, node) }
  claim every node in 0..@ranks.size { is_served(@network, @conditions, @ranks, node) }

// Returns the network in its normal state, with no faults and only the ties open.
pub fn Grid.new(network: Network) -> Grid {
  claim identical(result.network, network) and result.changes.size == 0
  claim result.conditions.fault_counts.all(count => count == 0)
  claim every at, switch in network.switches { result.is_closed(at) == switch.is_normally_closed }

  size = network.nodes.size
  conditions = Conditions {
    is_closed: network.switches.map(switch => switch.is_normally_closed),
    fault_counts: List<Size>.filled(size, 0),
  }

  var ranks = List<Size?>.filled(size, none)
  _ = spread_power(network, conditions, edit ranks, List<Size>.filled_by(size, node => node))
  Grid { network, changes: proof_only([]), conditions, ranks }
}

pub fn Grid.has_power(self, node: Size) -> Bool {
  claim result == has_power_after(@network, @changes, node)

  proof power_is_reach(@network, @changes, @conditions, @ranks, node)
  @ranks[node] is not none
}

pub spec fn Grid.node_count(self) -> Int { @ranks.size }

pub fn Grid.has_fault(self, node: Size) -> Bool { @conditions.fault_counts[node] > 0 }

pub fn Grid.is_closed(self, switch: Size) -> Bool { @conditions.is_closed[switch] }

// Makes the change, and returns a list that has every node that lost or gained power by it. The
// list may also have nodes that kept their power, and may have one twice.
pub fn Grid.apply(edit self, change: Change) -> List<Size> {
  claim identical(@network, old @network)
  claim @changes == if succeeds { old @changes + [change] } else { old @changes }
  claim @ranks.size == (old @ranks).size
  claim if succeeds {
    every node in 0..@ranks.size {
      (@ranks[node] is none) == ((old @ranks)[node] is none) or result.has(node)
    }
  }

  claim if succeeds {
    every node in 0..@ranks.size {
      (result.has(node) and not @has_power(node))
        == ((old self).has_power(node) and not @has_power(node))
    }
  }

  claim if succeeds {
    every node in result { node < @ranks.size }
  }

  // A change does what it says to its own part, and nothing to any other.
  claim if succeeds {
    every switch, was_closed in old @conditions.is_closed {
      @conditions.is_closed[switch]
        == (change == :close(switch) or (was_closed and change != :open(switch)))
    }
  }

  claim if succeeds {
    every node, count in old @conditions.fault_counts {
      @conditions.fault_counts[node]
        == if change == :fault(node) {
          count + 1
        } else if change == :repair(node) {
          count - 1
        } else {
          count
        }
    }
  }

  // It's refused exactly when it contradicts the state, for that reason, and then nothing changes.
  claim fails == contradicts(@network, old @changes, change)
  claim (fails :already_open) == (change is :open(switch) and not (old self).is_closed(switch))
  claim (fails :already_closed) == (change is :close(switch) and (old self).is_closed(switch))
  claim (fails :no_fault) == (change is :repair(node) and (old @conditions.fault_counts)[node] == 0)
  claim if fails { @conditions == old @conditions and @ranks == old @ranks }

  @conditions.apply(change)
  @changes = proof_only(@changes + [change])
  suspects: List<Size> = match change {
    :open(switch) | :close(switch) => [@network.switches[switch].from, @network.switches[switch].to]
    :fault(node) | :repair(node) => [node]
  }

  lost = withdraw_power(@network, @conditions, edit @ranks, suspects)
  lost + spread_power(@network, @conditions, edit @ranks, suspects + lost)
}

fn Conditions.apply(edit self, change: Change) {
  match change {
    :open(switch) => {
      if not @is_closed[switch] { fail Contradiction.already_open }
      @is_closed[switch] = false
    }
    :close(switch) => {
      if @is_closed[switch] { fail Contradiction.already_closed }
      @is_closed[switch] = true
    }
    :fault(node) => @fault_counts[node] += 1
    :repair(node) => {
      if @fault_counts[node] == 0 { fail Contradiction.no_fault }
      @fault_counts[node] -= 1
    }
  }
}

// Returns the lowest rank that the node could have, given its neighbors' ranks, or none if nothing
// can supply it.
fn offered_rank(network: Network, conditions: Conditions, ranks: [Size?], node: Size) -> Size? {
  proved require fits(network, conditions, ranks)
  claim (result is not none) == has_supply(network, conditions, ranks, node)
  claim if result is some(offer) { has_supply_below(network, conditions, ranks, node, offer) }

  if conditions.fault_counts[node] > 0 { return none }
  if network.nodes[node].kind is :substation { return 0 }

  var lowest: Size? = none
  for switch in network.switches_at[node] {
    if not conditions.is_closed[switch] { continue }
    rank = ranks[network.across(switch, node)] else continue
    if lowest is some(best) and best <= rank + 1 { continue }
    lowest = rank + 1
  }

  lowest
}

// Takes power from each of the `pending` nodes that has lost its supply, and from those that
// depended on it. Returns them all. Some may have another supply, which `spread_power` finds.
fn withdraw_power(
  network: Network,
  conditions: Conditions,
  edit ranks: List<Size?>,
  take pending: List<Size>,
) -> List<Size> {
  proved require fits(network, conditions, ranks)
  proved require every node in 0..ranks.size {
    is_backed(network, conditions, ranks, node) or pending.has(node)
  }

  claim ranks.size == (old ranks).size
  claim every node in 0..ranks.size { is_backed(network, conditions, ranks, node) }
  claim every node in 0..ranks.size {
    ranks[node] == (old ranks)[node] or (ranks[node] is none and result.has(node))
  }

  claim every node in result { node < ranks.size and (old ranks)[node] is not none }

  var lost = List<Size>()
  while pending.pop() is some(node) {
    invariant every n in 0..ranks.size {
      is_backed(network, conditions, ranks, n) or pending.has(n)
    }

    rank = ranks[node] else continue
    if offered_rank(network, conditions, ranks, node) is some(offer) and offer <= rank { continue }
    ranks[node] = none
    lost.push(node)
    pending.append(network.neighbors(node))
  }

  lost
}

// Gives power to each of the `pending` nodes that has a supply, and to those beyond it. Returns the
// ones that didn't have it.
fn spread_power(
  network: Network,
  conditions: Conditions,
  edit ranks: List<Size?>,
  take pending: List<Size>,
) -> List<Size> {
  proved require fits(network, conditions, ranks)
  proved require every node in 0..ranks.size { is_backed(network, conditions, ranks, node) }
  proved require every node in 0..ranks.size {
    is_served(network, conditions, ranks, node) or pending.has(node)
  }

  claim ranks.size == (old ranks).size
  claim every node in 0..ranks.size { is_backed(network, conditions, ranks, node) }
  claim every node in 0..ranks.size { is_served(network, conditions, ranks, node) }
  claim every node in 0..ranks.size { ranks[node] == (old ranks)[node] or result.has(node) }
  claim every node in result { node < ranks.size and ranks[node] is not none }

  var gained = List<Size>()
  while pending.pop() is some(node) {
    invariant every n in 0..ranks.size {
      is_served(network, conditions, ranks, n) or pending.has(n)
    }

    if ranks[node] is not none { continue }
    ranks[node] = offered_rank(network, conditions, ranks, node) else continue
    gained.push(node)
    pending.append(network.neighbors(node))
  }

  gained
}
