// Why a rank at each node is enough to say who has power.
part of grid

spec fn fits(network: Network, conditions: Conditions, ranks: [Size?]) -> Bool {
  ranks.size == network.nodes.size
    and conditions.fault_counts.size == network.nodes.size
    and conditions.is_closed.size == network.switches.size
}

spec fn Conditions.result_from(self, network: Network, changes: [Change]) -> Bool {
  (every switch, is_closed in @is_closed { is_closed == is_closed_after(network, changes, switch) })
    and every node, count in @fault_counts { count == faults_after(changes, node) }
}

// The node has no fault, and is a substation or has a closed switch to a node with power.
spec fn has_supply(network: Network, conditions: Conditions, ranks: [Size?], node: Int) -> Bool {
  conditions.fault_counts[node] == 0
    and (network.nodes[node].kind is :substation or any switch in network.switches_at[node] {
      conditions.is_closed[switch] and ranks[network.across(switch, node)] is not none
    })
}

// The same, where that node's rank is below `limit`.
spec fn has_supply_below(
  network: Network,
  conditions: Conditions,
  ranks: [Size?],
  node: Int,
  limit: Int,
) -> Bool {
  conditions.fault_counts[node] == 0
    and (network.nodes[node].kind is :substation or any switch in network.switches_at[node] {
      conditions.is_closed[switch]
        and ranks[network.across(switch, node)] is some(rank)
        and rank < limit
    })
}

// If the node has power, it gets it from a lower rank.
spec fn is_backed(network: Network, conditions: Conditions, ranks: [Size?], node: Int) -> Bool {
  if ranks[node] is some(rank) {
    has_supply_below(network, conditions, ranks, node, rank)
  } else {
    true
  }
}

// If the node has a supply, it has power.
spec fn is_served(network: Network, conditions: Conditions, ranks: [Size?], node: Int) -> Bool {
  ranks[node] is not none or not has_supply(network, conditions, ranks, node)
}

proof fn power_is_reach(
  network: Network,
  changes: [Change],
  conditions: Conditions,
  ranks: [Size?],
  node: Size,
) {
  require fits(network, conditions, ranks), conditions.result_from(network, changes)
  require every n in 0..ranks.size { is_backed(network, conditions, ranks, n) }
  require every n in 0..ranks.size { is_served(network, conditions, ranks, n) }
  claim (node < ranks.size and ranks[node] is not none) == has_power_after(network, changes, node)

  if node < ranks.size and ranks[node] is some(rank) {
    reached_within_rank(network, changes, conditions, ranks, rank)
  }

  prove every hops: Size {
    if is_reached(network, changes, node, hops) { node < ranks.size and ranks[node] is not none }
  } by {
    reached_has_power(network, changes, conditions, ranks, hops)
  }
}

proof fn reached_within_rank(
  network: Network,
  changes: [Change],
  conditions: Conditions,
  ranks: [Size?],
  hops: Size,
) {
  require fits(network, conditions, ranks), conditions.result_from(network, changes)
  require every n in 0..ranks.size { is_backed(network, conditions, ranks, n) }
  claim every n in 0..ranks.size {
    if ranks[n] is some(rank) and rank <= hops { is_reached(network, changes, n, hops) }
  }

  decreases hops

  if hops > 0 {
    reached_within_rank(network, changes, conditions, ranks, hops - 1)
  }
}

proof fn reached_has_power(
  network: Network,
  changes: [Change],
  conditions: Conditions,
  ranks: [Size?],
  hops: Size,
) {
  require fits(network, conditions, ranks), conditions.result_from(network, changes)
  require every n in 0..ranks.size { is_served(network, conditions, ranks, n) }
  claim every n in 0..ranks.size {
    if is_reached(network, changes, n, hops) { ranks[n] is not none }
  }

  decreases hops

  if hops > 0 {
    reached_has_power(network, changes, conditions, ranks, hops - 1)
  }
}
