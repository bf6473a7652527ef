// Reads the files that describe the network. Each row is one part.
import ./grid { Grid }
import ./input { File, Place, Problem }
import ./network { Network, Refusal }
import ./switching { has_power_after }
import ./warning { Warning, ignore }

// `cells` are the ones that a row of this kind fills. It leaves the others empty.
table Kind   | cells: Str {
  substation | "only a name"
  section    | "a name, a feeder and a number of customers"
  switch     | "a name, a from and a to"
  tie        | "a name, a from and a to"
}

// A switch that has been read, and may name a node that hasn't been yet.
data SwitchRow { place: Place, name: Text, from: Text, to: Text, is_normally_closed: Bool }

pub fn read(files: [File], warn: fn([Warning]) = ignore) -> Network {
  // A network is only accepted if it has customers, and they all have power in its normal state.
  claim if succeeds {
    result.customers > 0 and every at, node in result.nodes {
      node.customers() == 0 or has_power_after(result, [], at)
    }
  }

  columns = ["kind", "name", "feeder", "customers", "from", "to"]
  var network = Network.new(), switches = List<SwitchRow>(), node_places = List<Place>()
  var warnings = List<Warning>()
  for file in files {
    warnings += file.each_row(columns, (place, cells) => {
      add_row(edit network, edit switches, place, cells)
      if network.nodes.size > node_places.size { node_places.push(place) }
    })
  }

  for row in switches {
    network.add_switch(row.name, row.from, row.to, row.is_normally_closed) catch refusal {
      fail row.place.problem(explain(refusal, row.name))
    }
  }

  if network.customers == 0 { fail Problem { message: "the network has no customers" } }
  check_supply(network, node_places)
  warn(warnings)
  network
}

// Customers who never have power could never lose it, and would make the indices look better.
fn check_supply(network: Network, node_places: [Place]) {
  grid = Grid.new(network)
  for at, node in network.nodes {
    if node.customers() > 0 and not grid.has_power(at) {
      fail node_places[at].problem("no closed switches lead from a substation to \"{node.name}\"")
    }
  }
}

fn add_row(edit network: Network, edit switches: List<SwitchRow>, place: Place, cells: [Str]) {
  kind = Kind.from_name(cells[0].lower_ascii())
    else fail place.problem("the kind \"{cells[0]}\" isn't substation, section, switch or tie")
  name = cells[1]
  if name == "" { fail place.problem("this {kind.name} has no name") }

  {
    match (kind, cells[2..]) {
      (:substation, ["", "", "", ""]) => network.add_substation(name)
      (:section, [feeder, customers, "", ""]) if feeder != "" =>
        network.add_section(name, feeder, read_customers(place, customers))
      (:switch | :tie, ["", "", from, to]) if from != "" and to != "" =>
        switches.push(SwitchRow { place, name, from, to, is_normally_closed: kind is :switch })
      else => fail place.problem("a {kind.name} takes {kind.cells}, and its other cells are empty")
    }
  } catch Refusal(refusal) {
    fail place.problem(explain(refusal, name))
  }
}

fn read_customers(place: Place, cell: Str) -> Size {
  if cell.to_int() is some(number) and Size.of(number) is some(customers) { return customers }
  fail place.problem("\"{cell}\" isn't a number of customers")
}

fn explain(refusal: Refusal, name: Str) -> Text {
  match refusal {
    :name_taken => "another part is also called \"{name}\""
    :too_many_customers => "the network has too many customers to add up"
    :not_a_node(end) => "there's no section or substation called \"{end}\""
    :same_ends => "\"{name}\" has the same place at both ends"
  }
}
