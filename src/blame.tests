import ./samples { all_outages, log_csv, log_with_causes, sample_network }

// Returns the section and cause of each outage, sorted, after rows such as "10:00,open,S1,planned".
// The network also has X, which has no customers, beyond D, and Y and Z beyond that.
fn blamed(rows: [Str]) -> Text {
  more = "section,X,F2,0,,\nsection,Y,F2,0,,\nsection,Z,F2,0,,\n"
    + "switch,SX,,,D,X\nswitch,SY,,,X,Y\nswitch,SZ,,,Y,Z"
  network = sample_network(more)
  log = event_log.read([log_csv(log_with_causes(rows))], network, none, needs_causes: true)
  traced = all_outages(network, log.events)
  found = traced.ended.map(outage => (outage.node, outage.cause))
    + traced.unfinished.map(out => (out.node, out.onset.cause))
  found
    .filter(((node, _)) => network.nodes[node].customers() > 0)
    .map(((node, cause)) => "{network.nodes[node].name} {log.causes.names[cause]}")
    .sorted()
    .join(", ")
}

test "an outage has the cause of the row that began it, whatever happens meanwhile" {
  expect blamed([
    "10:00,open,S2,planned", "10:10,fault,B,tree", "10:20,close,S2,", "10:30,repair,B,",
  ]) == "B tree, C planned"
}

test "of rows that share a time, it's the last that took the section from power to none" {
  expect blamed(["10:00,open,S2,planned", "10:00,fault,C,tree"]) == "C planned"
  expect blamed(["10:00,fault,C,tree", "10:00,open,S2,planned"]) == "C tree"
  expect blamed(["10:00,open,S2,planned", "10:00,close,T,", "10:00,open,T,safety"]) == "C safety"
}

test "power that returns for no time doesn't change the cause" {
  expect blamed(["10:00,open,S2,planned", "10:10,close,S2,", "10:10,fault,C,tree"]) == "C planned"
}

test "a written cause stands, even if it's unknown" {
  cause = each("safety", "unknown")
  expect blamed(["10:00,fault,C,tree", "10:00,open,S1,{cause}"]) == "B {cause}, C tree"
}

test "a fault with no cause is unknown, whatever is near it" {
  expect blamed(["10:00,fault,C,tree", "10:10,fault,B,"]) == "B unknown, C tree"
}

test "a trip takes the cause of a fault on any section whose outage it began" {
  expect blamed(["10:00,open,CB1,", "10:00,fault,C,tree"]) == "A tree, B tree, C tree"
  expect blamed(["10:00,open,CB2,", "10:00,fault,Z,tree"]) == "D tree"
}

test "a trip takes the cause of a fault one switch away, through itself or a closed one" {
  expect blamed(["09:00,fault,C,tree", "10:00,open,CB1,"]) == "A tree, B tree, C tree"
  expect blamed(["10:00,open,CB2,", "10:00,fault,South,supply"]) == "D supply"
}

test "a fault that's beyond another open switch, or two switches away, isn't a trip's" {
  expect blamed(["09:00,fault,C,tree", "10:00,open,CB2,"]) == "C tree, D unknown"
  expect blamed(["09:00,fault,C,tree", "10:00,open,S1,", "10:00,open,S2,"]) == "B unknown, C tree"
  expect blamed(["10:00,open,S2,", "10:00,fault,A,tree"]) == "A tree, B tree, C unknown"
}

test "a trip doesn't look from sections whose outages another row began" {
  expect blamed(["10:00,open,SX,", "10:00,open,CB2,", "10:00,fault,Y,tree"]) == "D unknown"
  expect blamed(["09:00,open,SY,", "10:00,close,SY,", "10:00,open,CB2,", "10:00,fault,Z,tree"])
    == "D unknown"
}

test "a fault that's repaired by then, or logged later, isn't a trip's" {
  expect blamed(["10:00,fault,C,tree", "10:00,open,S1,", "10:00,repair,C,"]) == "B unknown, C tree"
  expect blamed(["10:00,open,S2,", "10:00:00.000001,fault,C,tree"]) == "C unknown"
}

test "a trip takes the latest fault row that's found, or in a tie the last written" {
  expect blamed(["10:00,open,CB2,", "10:00,fault,Z,tree", "10:00,fault,D,fire"]) == "D fire"
  expect blamed(["10:00,open,CB2,", "10:00,fault,D,fire", "10:00,fault,Z,tree"]) == "D tree"
  expect blamed(["09:30,fault,Z,tree", "09:00,fault,Z,fire", "10:00,open,CB2,"]) == "D tree"
  expect blamed(["09:00,fault,Z,tree", "09:30,fault,Z,", "10:00,open,CB2,"]) == "D unknown"
}

test "a repair doesn't say which fault it mends, so the place's latest row stands" {
  expect blamed(["09:00,fault,Z,tree", "09:10,fault,Z,fire", "09:20,repair,Z,", "10:00,open,CB2,"])
    == "D fire"
}
