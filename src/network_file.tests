import ./network { Feeder, Switch }
import ./samples { net_csv, sample_network }

const header = "kind,name,feeder,customers,from,to\n"

// Returns what's wrong with the sample network once it has this row too, on line 13.
fn problem_with(row: Str) -> Text {
  _ = read([net_csv(row)]) catch e { return e.message }
  "nothing"
}

test "a network has its parts, and each feeder's customers" {
  network = sample_network()
  expect network.customers == 1000
  expect network.feeders
    == [Feeder { name: "F1", customers: 600 }, Feeder { name: "F2", customers: 400 }]
  expect network.find("C") == :node(4) and network.find("T") == :switch(4)
  expect network.switches[4] == Switch { name: "T", from: 4, to: 5, is_normally_closed: false }
  expect network.switches_at[4] == [2, 4]
}

test "a switch can name parts that come later, or in another file" {
  network = read([
    File { name: "a.csv", text: "{header}Switch,CB,,,Sub,A\nsubstation,Sub,,,," },
    File { name: "b.csv", text: "{header}section,A,F,7,," },
  ])

  expect network.switches == [Switch { name: "CB", from: 0, to: 1, is_normally_closed: true }]
}

test "a row that's malformed is refused" {
  expect problem_with("fuse,X,,,A,B")
    == `net.csv:13: the kind "fuse" isn't substation, section, switch or tie`
  expect problem_with("section,,F1,1,,") == "net.csv:13: this section has no name"
  expect problem_with("substation,X,,5,,")
    == "net.csv:13: a substation takes only a name, and its other cells are empty"
  expect problem_with(each("section,X,,1,,", "section,X,F1,1,A,"))
    .starts_with("net.csv:13: a section takes a name, a feeder and a number of customers")
  expect problem_with(each("tie,X,,,A,", "tie,X,,5,A,B"))
    .starts_with("net.csv:13: a tie takes a name, a from and a to")
}

test "a number of customers is whole, and not negative" {
  cell = each("", "-1", "1.5", "many", "99999999999999999999")
  expect problem_with("section,X,F1,{cell},,")
    == "net.csv:13: \"{cell}\" isn't a number of customers"
}

test "a row that contradicts the others is refused" {
  expect problem_with(each("section,A,F1,1,,", "substation,A,,,,", "tie,A,,,B,C"))
    == `net.csv:13: another part is also called "A"`
  expect problem_with("tie,X,,,A,Z") == `net.csv:13: there's no section or substation called "Z"`
  expect problem_with("tie,X,,,S1,A") == `net.csv:13: there's no section or substation called "S1"`
  expect problem_with("tie,X,,,A,A") == `net.csv:13: "X" has the same place at both ends`
  expect problem_with("section,X,F1,{1 << 56},,")
    == "net.csv:13: the network has too many customers to add up"
}

test "there are no indices without customers" {
  expect read([File { name: "net.csv", text: header }]) fails Problem {
    message: "the network has no customers",
  }
}

test "every customer has power in the normal state, though spare line needn't" {
  expect problem_with("section,X,F1,1,,\ntie,TX,,,C,X")
    == `net.csv:13: no closed switches lead from a substation to "X"`
  expect problem_with("section,X,F1,0,,") == "nothing"
}
