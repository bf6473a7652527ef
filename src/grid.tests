import ./samples { sample_network }

// Makes changes such as "open S1" in turn, and returns the names of the nodes without power.
fn dark_after(network: Network, steps: [Str]) -> Text {
  var grid = Grid.new(network)
  for step in steps {
    (action, some(name)) = step.cut(' ') else panic("a step has two words")
    _ = grid.apply(match (action, network.find(name)) {
      ("open", some(:switch(at))) => :open(at)
      ("close", some(:switch(at))) => :close(at)
      ("fault", some(:node(at))) => :fault(at)
      ("repair", some(:node(at))) => :repair(at)
      else => panic("a step names a part of the network")
    })
  }

  var names = List<Text>()
  for at, node in network.nodes {
    if not grid.has_power(at) { names.push(node.name) }
  }

  names.join(" ")
}

test "an open switch or a fault cuts off all that's beyond it" {
  network = sample_network()
  expect dark_after(network, []) == ""
  expect dark_after(network, ["open S1"]) == "B C"
  expect dark_after(network, ["fault B"]) == "B C"
  expect dark_after(network, ["fault North"]) == "North A B C"
}

test "a tie brings power from the next feeder, as far as the fault" {
  network = sample_network()
  expect dark_after(network, ["open CB1", "close T"]) == ""
  expect dark_after(network, ["open CB1", "fault B", "close T"]) == "A B"
  expect dark_after(network, ["open CB1", "close T", "open CB2"]) == "A B C D"
}

test "a node with two supplies can lose either" {
  expect dark_after(sample_network(), ["close T", each("open CB1", "open CB2", "open S1")]) == ""
}

test "a loop that's cut off has no power" {
  ring = sample_network("switch,R,,,C,A")
  expect dark_after(ring, ["open S1"]) == ""
  expect dark_after(ring, ["open CB1"]) == "A B C"
}

test "each of a section's faults needs its own repair" {
  network = sample_network()
  expect dark_after(network, ["fault C", "fault C", "repair C"]) == "C"
  expect dark_after(network, ["fault C", "fault C", "repair C", "repair C"]) == ""
}

test "a change that can't have happened is refused" {
  network = sample_network()
  expect dark_after(network, ["open T"]) fails :already_open
  expect dark_after(network, ["close S1"]) fails :already_closed
  expect dark_after(network, ["repair A"]) fails :no_fault
}
