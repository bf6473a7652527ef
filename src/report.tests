// Compares every command's output with a slow model, on small networks with loops and ties. The
// model follows the spec's words, an hour at a time, and calls none of the program's code.
import ./input { File }
import ./listings
import ./study { Choices }

// Nodes 0 and 1 are substations. The rest are sections, which alternate between two feeders.
const node_count = 7
const customers: [Int; 7] = [0, 0, 1, 10, 0, 100, 1000]

type NodeNumber = Int where 0 <= it < node_count
type Hours = Int where 0 <= it <= 9
data Link { from: NodeNumber, to: NodeNumber, is_closed: Bool }
type Action = toggle(u8) | fault(NodeNumber) | repair(NodeNumber)
data Step { is_same_hour: Bool, wait: Hours, action: Action }
type ExtraLinks = List<Link> where it.size <= 4
type Steps = List<Step> where it.size <= 40

type Model {
  links: List<Link>,
  faults: List<Int> = List.filled(node_count, 0),
  power_by_hour: List<List<Bool>> = [],  // Hour 0 begins on March 1.
  log: Text = "time,action,name\n",
}

data ModelOutage { node: Int, start: Int, hours: Int }

fn clock(hour: Int) -> Text {
  "2026-03-{(1 + hour / 24).zero_pad(2)} {(hour % 24).zero_pad(2)}:00:00"
}

fn Model.new(parents: [NodeNumber; 5], extra: [Link]) -> Model {
  var links = List<Link>()
  for node in 2..node_count {
    links.push(Link { from: parents[node - 2] % node, to: node, is_closed: true })
  }

  Model { links: links + extra.filter(link => link.from != link.to) }
}

fn Model.network_text(self) -> Text {
  var rows = "kind,name,feeder,customers,from,to\nsubstation,N0,,,,\nsubstation,N1,,,,\n"
  for node in 2..node_count {
    rows.add("section,N{node},F{node % 2},{customers[node]},,\n")
  }

  for at, link in @links {
    rows.add("{if link.is_closed { "switch" } else { "tie" }},S{at},,,N{link.from},N{link.to}\n")
  }

  rows
}

fn Model.pass_hour(edit self) {
  var power = List.filled_by(node_count, node => node < 2 and @faults[node] == 0)
  for _ in 0..node_count {
    for link in @links {
      if link.is_closed and power[link.from] and @faults[link.to] == 0 { power[link.to] = true }
      if link.is_closed and power[link.to] and @faults[link.from] == 0 { power[link.from] = true }
    }
  }

  @power_by_hour.push(power)
}

fn Model.act(edit self, action: Action) {
  now = clock(@power_by_hour.size)
  match action {
    :toggle(number) => {
      at = Int(number) % @links.size
      @log.add("{now},{if @links[at].is_closed { "open" } else { "close" }},S{at}\n")
      @links[at].is_closed = not @links[at].is_closed
    }
    :fault(node) => {
      @log.add("{now},fault,N{node}\n")
      @faults[node] += 1
    }
    :repair(node) => if @faults[node] > 0 {
      @log.add("{now},repair,N{node}\n")
      @faults[node] -= 1
    }
  }
}

// Takes the steps, and then brings everyone back an hour later.
fn Model.play(edit self, steps: [Step]) {
  for step in steps {
    if not step.is_same_hour {
      for _ in 0..step.wait { @pass_hour() }
    }

    @act(step.action)
  }

  @pass_hour()
  for node in 0..node_count {
    while @faults[node] > 0 { @act(:repair(node)) }
  }

  for at in 0..@links.size {
    if not @links[at].is_closed { @act(:toggle(u8(at))) }
  }

  @pass_hour()
}

fn Model.outages(self, shortest: Hours) -> List<ModelOutage> {
  var found = List<ModelOutage>()
  for start, power in @power_by_hour {
    for node in 0..node_count {
      if power[node] or (start > 0 and not @power_by_hour[start - 1][node]) { continue }
      var hours = 0
      while not @power_by_hour[start + hours][node] { hours += 1 }
      if hours >= shortest and customers[node] > 0 {
        found.push(ModelOutage { node, start, hours })
      }
    }
  }

  found
}

fn interrupted(outages: [ModelOutage]) -> Int { outages.sum(outage => customers[outage.node]) }

fn minutes(outages: [ModelOutage]) -> Int {
  outages.sum(outage => customers[outage.node] * outage.hours * 60)
}

fn on_day(outages: [ModelOutage], day: Int) -> List<ModelOutage> {
  outages.filter(outage => outage.start / 24 == day)
}

fn figures(outages: [ModelOutage], served: Int) -> Text {
  (count, total) = (F64(interrupted(outages)), F64(minutes(outages)))
  caidi = if count == 0 { "n/a" } else { (total / count).to_fixed(2) }
  "{(count / F64(served)).to_fixed(4)} {(total / F64(served)).to_fixed(4)} {caidi}"
}

fn check_listings(study: Study, outages: [ModelOutage]) {
  expect listings.outages(study).lines()[1..].join("\n")
    == outages
      .map(outage => {
        "N{outage.node},F{outage.node % 2},{customers[outage.node]},{clock(outage.start)},"
          + "{clock(outage.start + outage.hours)},{outage.hours * 60}.000"
      })
      .join("\n")

  daily = listings.daily(study)
  days = daily.lines()
  expect days.size == 1 + 31
  for day in 0..31 {
    today = on_day(outages, day)
    expect days[1 + day]
      == "2026-03-{(1 + day).zero_pad(2)},{F64(minutes(today)) / 1111},"
        + "{interrupted(today)},{minutes(today)}.000"
  }
}

// A history whose days all had `limit` minutes has that as its threshold.
fn check_report(study: Study, outages: [ModelOutage], limit: Int) {
  past = File { name: "past.csv", text: "date,saidi\n2025-01-01,{limit}\n2025-01-02,{limit}" }
  threshold = Threshold(major_days.read_history([past]), study.period.first, 2.5)
  lines = text(study, threshold).lines().map(line => line.words().list().join(" "))

  normal = outages.filter(outage => minutes(on_day(outages, outage.start / 24)) <= limit * 1111)
  expect lines.any(line => line.starts_with("With major event days {figures(outages, 1111)} "))
  expect lines.any(line => line.starts_with("Without major event days {figures(normal, 1111)} "))
  for day in 0..31 {
    today = on_day(outages, day)
    row = "2026-03-{(1 + day).zero_pad(2)} {figures(today, 1111)} "
    expect lines.any(line => line.starts_with(row)) == (minutes(today) > limit * 1111)
  }

  for (feeder, served) in [(0, 1001), (1, 110)] {
    with_major = figures(outages.filter(outage => outage.node % 2 == feeder), served)
    without_major = figures(normal.filter(outage => outage.node % 2 == feeder), served)
    expect lines.has("F{feeder} {served.with_commas()} {with_major} {without_major}")
  }
}

test "the listings and the report match the model" (
  parents: [NodeNumber; 5],
  extra: ExtraLinks,
  steps: Steps,
  shortest: Hours,
  limit: Hours,
) {
  var model = Model(parents, extra)
  network = File { name: "net.csv", text: model.network_text() }
  model.play(steps)

  study = Study([network], [File { name: "log.csv", text: model.log }], Choices {
    shortest: shortest * 1h,
    from: Date.of(2026, 3, 1),
    to: Date.of(2026, 3, 31),
    local_zone: none,
  })

  check_listings(study, model.outages(shortest))
  check_report(study, model.outages(shortest), 60 * (1 + limit))
}
