// The network as it's built: substations and sections of line, and the switches that join them.

// A place that either has power or doesn't. A section is all the line between some switches, so its
// customers lose power and get it back together.
pub data Node { name: Text, kind: NodeKind }

// `feeder` is the one that normally supplies the section, as a position in `Network.feeders`.
pub type NodeKind = substation | section(feeder: Size, customers: Size)

pub fn Node.customers(self) -> Size {
  match @kind {
    :substation => 0
    :section(_, customers) => customers
  }
}

spec fn Node.customers_of(self, feeder: Int) -> Int {
  if @kind is :section(own, customers) and own == feeder { customers } else { 0 }
}

// `from` and `to` are positions in `Network.nodes`. Power flows either way.
pub data Switch { name: Text, from: Size, to: Size, is_normally_closed: Bool }

pub data Feeder { name: Text, customers: Size }

pub type Part = node(Size) | switch(Size)

pub type Network {
  pub readonly nodes: List<Node> = [],
  pub readonly switches: List<Switch> = [],
  pub readonly switches_at: List<List<Size>> = [],  // For each node, the switches that end there.
  pub readonly feeders: List<Feeder> = [],
  pub readonly customers: Size = 0,
  parts: Map<Text, Part> = Map(),
  feeder_positions: Map<Text, Size> = Map(),
}
  // `switches_at` lists each switch at both of its ends, and nowhere else.
  claim @switches_at.size == @nodes.size
  claim every at, switch in @switches {
    switch.from < @nodes.size
      and switch.to < @nodes.size
      and @switches_at[switch.from].has(at)
      and @switches_at[switch.to].has(at)
  }
  claim every node, listed in @switches_at {
    every at in listed {
      at < @switches.size and (@switches[at].from == node or @switches[at].to == node)
    }
  }
  // Each customer is served once, by the system and by their own feeder.
  claim @customers == @nodes.sum(node => node.customers())
  claim @customers == @feeders.sum(feeder => feeder.customers)
  claim every at, feeder in @feeders {
    feeder.customers == @nodes.sum(node => node.customers_of(at))
  }
  claim every node in @nodes {
    if node.kind is :section(feeder, _) { feeder < @feeders.size }
  }
  // No feeder is split in two, and no two are merged.
  claim every name, at in @feeder_positions { at < @feeders.size and @feeders[at].name == name }
  claim every at, feeder in @feeders { @feeder_positions.get(feeder.name) == at }
  // A name finds the part that has it, so an event can't act on another.
  claim every name, part in @parts {
    match part {
      :node(at) => at < @nodes.size and @nodes[at].name == name
      :switch(at) => at < @switches.size and @switches[at].name == name
    }
  }

pub type Refusal = name_taken | too_many_customers | not_a_node(Text) | same_ends

pub fn Network.new() -> Network { Network {} }

pub fn Network.find(self, name: Str) -> Part? { @parts.get(name) }

// Returns the node at the switch's other end.
pub fn Network.across(self, switch: Size, node: Size) -> Size {
  if @switches[switch].from == node { @switches[switch].to } else { @switches[switch].from }
}

// Returns the nodes that are one switch away, whether it's open or closed.
pub fn Network.neighbors(self, node: Size) -> List<Size> {
  @switches_at[node].map(switch => @across(switch, node))
}

pub fn Network.add_substation(edit self, name: Str) {
  claim fails == (old @parts).has(name)
  claim if succeeds { @nodes == old @nodes + [Node { name, kind: :substation }] }

  if @parts.has(name) { fail Refusal.name_taken }
  @add_node(Node { name, kind: :substation })
}

pub fn Network.add_section(edit self, name: Str, feeder_name: Str, customers: Size) {
  // The customers go to the feeder with that name.
  claim fails == ((old @parts).has(name) or old @customers + customers > 1 << 56)
  claim if succeeds {
    any at, own in @feeders {
      own.name == feeder_name
        and @nodes == old @nodes + [Node { name, kind: :section(at, customers) }]
    }
  }

  if @parts.has(name) { fail Refusal.name_taken }
  if Size.of(@customers + customers) is none { fail Refusal.too_many_customers }

  feeder = @feeder_positions.get_or_insert(feeder_name, @feeders.size)
  if feeder == @feeders.size { @feeders.push(Feeder { name: feeder_name, customers: 0 }) }
  @add_node(Node { name, kind: :section(feeder, customers) })
}

fn Network.add_node(edit self, take node: Node) {
  if node.kind is :section(feeder, customers) {
    @feeders[feeder].customers += customers
    @customers += customers
  }

  @parts[node.name] = :node(@nodes.size)
  @nodes.push(node)
  @switches_at.push([])
}

pub fn Network.add_switch(
  edit self,
  name: Str,
  from_name: Str,
  to_name: Str,
  is_normally_closed: Bool,
) {
  claim if succeeds {
    @switches.last() is some(added)
      and @switches == old @switches + [added]
      and added.name == name
      and @nodes[added.from].name == from_name
      and @nodes[added.to].name == to_name
      and added.is_normally_closed == is_normally_closed
  }

  if @parts.has(name) { fail Refusal.name_taken }
  some(:node(from)) = @find(from_name) else fail Refusal.not_a_node(from_name)
  some(:node(to)) = @find(to_name) else fail Refusal.not_a_node(to_name)
  if from == to { fail Refusal.same_ends }

  position = @switches.size
  @parts[name] = :switch(position)
  @switches.push(Switch { name, from, to, is_normally_closed })
  @switches_at[from].push(position)
  @switches_at[to].push(position)
}
