// A slow model of a small network with loops and ties. It writes the input files, and works out the
// answers from the spec's words. It calls none of the program's code, and uses no time zone data.
import time { Date }
import zone
import ./input { File }

// Nodes 0 and 1 are substations. The rest are sections, which alternate between two feeders.
const node_count = 7
pub const customers: [Int; 7] = [0, 0, 1, 10, 0, 100, 1000]

// Each clock changes once, at `change`, and its offsets are in minutes. Havana skips midnight, Lord
// Howe goes back half an hour, and St John's goes back to the day before.
pub table WallClock | zone_name: Str?       | change: Str            | before: Int | after: Int {
  unchanging        | none                  | "2026-03-02T00:00:00Z" | 0           | 0
  utc               | "UTC"                 | "2026-03-02T00:00:00Z" | 0           | 0
  spring            | "America/Chicago"     | "2026-03-08T08:00:00Z" | -360        | -300
  autumn            | "America/Chicago"     | "2026-11-01T07:00:00Z" | -300        | -360
  havana            | "America/Havana"      | "2026-03-08T05:00:00Z" | -300        | -240
  lord_howe         | "Australia/Lord_Howe" | "2026-04-04T15:00:00Z" | 660         | 630
  st_johns          | "America/St_Johns"    | "2009-11-01T02:31:00Z" | -150        | -210
}

fn WallClock.changes_at(self) -> Moment { time.parse(@change) else panic("the table is valid") }

fn WallClock.offset(self, at: Moment) -> Int {
  if at < @changes_at() { @before } else { @after }
}

// The time that the clock shows, as if that were UTC.
fn WallClock.face(self, at: Moment) -> Moment { at + @offset(at) * 1m }

fn WallClock.day(self, at: Moment) -> Date { time.date(@face(at)) }

// Counts days from the one on which the clock changes.
pub fn WallClock.day_number(self, days: Int) -> Date {
  @day(@changes_at()).plus_days(days) else panic("it's near")
}

fn WallClock.offset_text(self, at: Moment) -> Text {
  if @zone_name is none { return "" }
  minutes = @offset(at).abs()
  "{if @offset(at) < 0 { "-" } else { "+" }}{(minutes / 60).zero_pad(2)}:{(minutes % 60).zero_pad(2)}"
}

pub fn WallClock.listed(self, at: Moment) -> Text {
  zone.format("%F %T%.f", @face(at)) + @offset_text(at)
}

// A time has its offset only if the clock showed it twice. With a zone, some are written in UTC.
fn WallClock.logged(self, at: Moment, is_utc: Bool) -> Text {
  if is_utc and @zone_name is not none { return "{at}" }
  repeated = (@before - @after) * 1m
  is_ambiguous = @changes_at() - repeated <= at < @changes_at() + repeated
  "{@face(at)}".replace("Z", if is_ambiguous { @offset_text(at) } else { "" })
}

type NodeNumber = Int where 0 <= it < node_count
pub type Hours = Int where 0 <= it <= 9
data Link { from: NodeNumber, to: NodeNumber, is_closed: Bool }
type ExtraLinks = List<Link> where it.size <= 4

// What a row's `cause` cell holds, and the cause that it names.
pub table Written | cell: Str           | cause: Str? {
  empty           | ""                  | none
  spaces          | "  "                | none
  tree            | "tree"              | "tree"
  loud_tree       | " TREE "            | "tree"
  pasted_tree     | "\u{a0} tree\u{a0}" | "tree"
  pasted_blank    | "\u{a0}"            | none
  wind            | "Wind"              | "wind"
  eclair          | "Éclair"            | "Éclair"
  unknown         | "unknown"           | "unknown"
}

// `nudge` is in milliseconds, so that events fall on both sides of each boundary.
pub data Step { wait: Wait, nudge: Nudge, action: Action, is_utc: Bool, written: Written? }
type Wait = no_time | hours(Hours) | minutes(Hours) | the_shortest | until_midnight | until_change
type Nudge = Int where -1 <= it <= 1
type Action = toggle(u8) | fault(NodeNumber) | repair(NodeNumber)
type Steps = List<Step> where it.size <= 40
type DayNumber = Int where -2 <= it <= 3

pub data Scenario {
  clock: WallClock,
  parents: [NodeNumber; 5],
  extra: ExtraLinks,
  steps: Steps,
  more_steps: [Step; 30]?,  // Generated lists tend to be short.
  is_left_broken: Bool,
  shortest: (Hours, Bool),  // It's in hours if that's true, and otherwise in minutes.
  from: DayNumber?,
  to: DayNumber?,
}

// Returns a scenario in which every outage counts, time passes only after every few of these
// steps, and no switch has a cause.
pub fn Scenario.crowded(self, steps: [Step], pause: Hours) -> Scenario {
  var crowd = copy steps
  for at, edit step in crowd {
    step.wait = if at % (2 + pause) == 0 { :hours(1) } else { :no_time }
    if step.action is :toggle(_) { step.written = none }
  }

  Scenario {
    ..self,
    steps: crowd,
    more_steps: none,
    is_left_broken: false,
    shortest: (0, false),
    from: none,
    to: none,
  }
}

// Moves a scenario's dates by 14 days at a time. The steps at those positions wait that long in
// place of their own wait. With only three, the log ends before the clocks change again.
pub data Fortnights { waits: LongWaits = [], period_delay: Delay = 0 }
type LongWaits = List<u8> where it.size <= 3
type Delay = Int where 0 <= it <= 2

// Splits rows by date into three files that overlap. Each item's bits say which of them have a day,
// and the items are used in turn. So the files come in every order, and can be empty or the same.
pub data Split { holders: [Holders; 5] }
type Holders = Int where 1 <= it <= 7

fn Split.has(self, file: Int, day: Date) -> Bool { ((@holders[day.day % 5] >> file) & 1) == 1 }

// `dated` gives a file some whole lines for each date. The files are called log0.csv and so on.
fn Split.files(self, kind: Str, header: Str, dated: fn(Int) -> List<(Date, Text)>) -> List<File> {
  List.filled_by(3, file => {
    lines = dated(file).filter(((day, _)) => @has(file, day)).map(((_, text)) => text)
    File { name: "{kind}{file}.csv", text: header + lines.join("") }
  })
}

fn Split.warnings(self, kind: Str, dated: [(Date, Text)]) -> List<Text> {
  var warnings = List<Text>()
  for file in 1..3 {
    count = dated
      .filter(((day, _)) => @has(file, day) and (@has(0, day) or @has(file - 1, day)))
      .sum(((_, text)) => text.count("\n"))
    if count == 0 { continue }
    warnings.push(
      "{kind}{file}.csv: skipped {count} {if count == 1 { "row that repeats" } else { "rows that repeat" }} "
        + "an earlier {kind}, so check that it's the right file"
    )
  }

  warnings
}

// How things stand once all the events at one time have happened.
data Snapshot { at: Moment, power: List<Bool>, faults: List<Int>, links: List<Link> }

// A row of the log, with the nodes that it took from power to none.
data Row { at: Moment, opened: Int?, faulted: Int?, cause: Text?, cut: List<Int> }

pub type Model {
  pub clock: WallClock,
  pub shortest: Duration,
  pub from: Date?,
  pub to: Date?,
  pub is_by_cause: Bool = false,
  pub excluded: List<Written> = [],  // None is blank.
  pub split: Split? = none,
  pub uncoded: Split? = none,  // Which of a split log's files lack each day's causes.
  pub network: File,
  now: Moment,
  normal_links: List<Link>,
  links: List<Link>,
  faults: List<Int> = List.filled(node_count, 0),
  snapshots: List<Snapshot> = [],
  logged: List<Row> = [],
  rows: List<Text> = [],  // The log's rows for each snapshot.
}

pub data ModelOutage { node: Int, day: Date, start: Moment, end: Moment?, cause: Text }

pub fn ModelOutage.ms(self) -> Int { ((@end else panic("it has ended")) - @start).ms() }

pub fn Model.new(scenario: Scenario, fortnights: Fortnights = Fortnights {}) -> Model {
  var links = List<Link>()
  for node in 2..node_count {
    links.push(Link { from: scenario.parents[node - 2] % node, to: node, is_closed: true })
  }

  links.append(scenario.extra.filter(link => link.from != link.to))
  clock = scenario.clock
  var model = Model {
    clock,
    shortest: scenario.shortest.0 * if scenario.shortest.1 { 1h } else { 1m },
    from: scenario.from.map(number => clock.day_number(number + 14 * fortnights.period_delay)),
    to: scenario.to.map(number => clock.day_number(number + 14 * fortnights.period_delay)),
    network: network_file(links),
    now: clock.changes_at() - 30h,
    normal_links: links,
    links,
  }

  var steps = copy scenario.steps
  if scenario.more_steps is some(more) { steps.extend(more) }
  for at, step in steps {
    if fortnights.waits.any(position => Int(position) % steps.size == at) {
      model.now += 20_160m + step.nudge * 1ms
    } else {
      model.wait(step.wait, step.nudge)
    }

    model.act(step.action, step.is_utc, step.written else :empty)
  }

  if not scenario.is_left_broken { model.restore_everyone() }
  model
}

fn network_file(links: [Link]) -> File {
  var text = "kind,name,feeder,customers,from,to\nsubstation,N0,,,,\nsubstation,N1,,,,\n"
  for node in 2..node_count {
    text.add("section,N{node},F{node % 2},{customers[node]},,\n")
  }

  for at, link in links {
    text.add("{if link.is_closed { "switch" } else { "tie" }},S{at},,,N{link.from},N{link.to}\n")
  }

  File { name: "net.csv", text }
}

fn Model.dated_rows(self) -> List<(Date, Text)> {
  List.filled_by(@rows.size, at => (@clock.day(@snapshots[at].at), @rows[at]))
}

// Returns the rows as this file would write them. At least one file has each day's causes.
fn Model.rows_in(self, file: Int, split: Split) -> List<(Date, Text)> {
  uncoded = @uncoded else return @dated_rows()
  @dated_rows().map(((day, text)) => {
    is_coded_elsewhere =
      [0, 1, 2].any(other => split.has(other, day) and not uncoded.has(other, day))
    if not (uncoded.has(file, day) and is_coded_elsewhere) { return (day, text) }
    (day, text.lines().map(line => "{line.cut_last(',').0},\n").join(""))
  })
}

pub fn Model.repeat_warnings(self) -> List<Text> {
  @split.map(split => split.warnings("log", @dated_rows())) else []
}

// Unless it's split, the log is out of order: it's dealt into two files, and each runs backward in
// time.
pub fn Model.logs(self) -> List<File> {
  if @split is some(split) {
    return split.files("log", "time,action,name,cause\n", file => @rows_in(file, split))
  }

  var texts: List<Text> = List.filled(2, "time,action,name,cause\n")
  for at, rows in reverse @rows { texts[at % 2].add(rows) }
  [File { name: "a.csv", text: texts[0] }, File { name: "b.csv", text: texts[1] }]
}

fn Model.wait(edit self, wait: Wait, nudge: Nudge) {
  until = match wait {
    :no_time => return
    :hours(count) => @now + count * 1h
    :minutes(count) => @now + count * 1m
    :the_shortest => @now + @shortest
    :until_midnight => @clock.day(@now).start_of_day() + 24h - @clock.offset(@now) * 1m
    :until_change => @clock.changes_at()
  }

  @now = max(@now, until + nudge * 1ms)
}

fn Model.act(edit self, action: Action, is_utc: Bool = false, written: Written = :wind) {
  had_power = @power()
  var row = Row { at: @now, opened: none, faulted: none, cause: written.cause, cut: [] }
  change = match action {
    :toggle(number) => {
      at = Int(number) % @links.size
      @links[at].is_closed = not @links[at].is_closed
      if not @links[at].is_closed { row.opened = at }
      "{if @links[at].is_closed { "close" } else { "open" }},S{at}"
    }
    :fault(node) => {
      @faults[node] += 1
      row.faulted = node
      "fault,N{node}"
    }
    :repair(first_choice) => {
      choices = List.filled_by(node_count, skip => (first_choice + skip) % node_count)
      node = choices.first_where(choice => @faults[choice] > 0) else return
      @faults[node] -= 1
      "repair,N{node}"
    }
  }

  power = @power()
  row.cut = nodes().filter(node => had_power[node] and not power[node])
  @logged.push(row)

  if @snapshots.last()?.at == @now { _ = @snapshots.pop() } else { @rows.push("") }
  @snapshots.push(Snapshot { at: @now, power, faults: @faults, links: @links })
  @rows[@rows.size - 1].add("{@clock.logged(@now, is_utc)},{change},{written.cell}\n")
}

fn nodes() -> List<Int> { List.filled_by(node_count, node => node) }

fn Model.power(self) -> List<Bool> {
  var power = List.filled_by(node_count, node => node < 2 and @faults[node] == 0)
  for _ in 0..node_count {
    for link in @links {
      if link.is_closed and power[link.from] and @faults[link.to] == 0 { power[link.to] = true }
      if link.is_closed and power[link.to] and @faults[link.from] == 0 { power[link.from] = true }
    }
  }

  power
}

fn Model.restore_everyone(edit self) {
  @now += 1h
  for node in 0..node_count {
    while @faults[node] > 0 { @act(:repair(node)) }
  }

  for at in 0..@links.size {
    if not @links[at].is_closed { @act(:toggle(u8(at))) }
  }
}

pub fn Model.event_days(self) -> List<Date> { @snapshots.map(snapshot => @clock.day(snapshot.at)) }

// Returns the period's first and last days, or none if there's no such period.
pub fn Model.period(self) -> (Date, Date)? {
  days = @event_days().sorted()
  (first, last) = (try (@from else days.first()), try (@to else days.last()))
  if first <= last { (first, last) } else { none }
}

pub fn Model.excludes(self, cause: Str) -> Bool { @excluded.any(written => written.cause == cause) }

// Returns the warnings of a period, or of months in it, with no events.
pub fn gap_warnings(first: Date, last: Date, event_days: [Date]) -> List<Text> {
  if not event_days.any(day => first <= day <= last) {
    return ["the log has no events in the period, {first} to {last}"]
  }

  months = empty_months(first, last, event_days)
  advice = "of the period, so a log may be missing"
  match months.size {
    0 => []
    1 => ["nothing is logged in 1 whole month {advice}: it is {months[0]}"]
    else => ["nothing is logged in {months.size} whole months {advice}: the first is {months[0]}"]
  }
}

// Returns the months, such as 2026-02, that have all of their days in the period and no event.
fn empty_months(first: Date, last: Date, event_days: [Date]) -> List<Text> {
  first.through(last)
    .chunks_by(day => day.month)
    .filter(days => days.size == time.days_in_month(days[0].year, days[0].month))
    .filter(days => not days.any(day => event_days.has(day)))
    .map(days => "{days[0].year}-{days[0].month.zero_pad(2)}")
}

// If the node's outage began with the snapshot at this position, returns the row that began it.
fn Model.beginning_row(self, at: Int, node: Int) -> Int? {
  had_power = at == 0 or @snapshots[at - 1].power[node]
  if not had_power or @snapshots[at].power[node] { return none }
  @logged.find_last_where(row => row.at == @snapshots[at].at and row.cut.has(node))
    else panic("a row took its power")
}

// Returns the cause of the outages that this row began.
fn Model.cause(self, at: Int, row: Int) -> Text {
  if @logged[row].cause is some(written) { return written }
  opened = @logged[row].opened else return "unknown"
  snapshot = @snapshots[at]
  begun = nodes().filter(node => @beginning_row(at, node) == row)
  var places = copy begun
  for number, link in snapshot.links {
    if number != opened and not link.is_closed { continue }
    if begun.has(link.from) { places.push(link.to) }
    if begun.has(link.to) { places.push(link.from) }
  }

  latest = @logged.last_where(each => {
    each.at <= snapshot.at
      and each.faulted is some(place)
      and places.has(place)
      and snapshot.faults[place] > 0
  })

  latest?.cause else "unknown"
}

// Returns every outage that has customers, by when it began.
pub fn Model.outages(self) -> List<ModelOutage> {
  var found = List<ModelOutage>()
  for at, snapshot in @snapshots {
    for node in 0..node_count {
      if customers[node] > 0 and @beginning_row(at, node) is some(row) {
        end = @snapshots[at..].first_where(later => later.power[node])?.at
        found.push(ModelOutage {
          node,
          day: @clock.day(snapshot.at),
          start: snapshot.at,
          end,
          cause: @cause(at, row),
        })
      }
    }
  }

  found
}

// Returns the outages of more than 14 days that reach into the period, by when they began.
pub fn Model.very_long_outages(self, first: Date, last: Date) -> List<ModelOutage> {
  @outages().filter(outage => {
    outage.end is some(end)
      and outage.ms() > 20_160 * 60_000
      and outage.day <= last
      and @clock.day(end) >= first
  })
}

// Returns each tie that's closed where the log ends, unless it was last closed after that day, with
// the file and line that did so.
pub fn Model.closed_ties(self, last: Date) -> List<(Int, Text)> {
  var found = List<(Int, Text)>()
  for tie, link in @links {
    if @normal_links[tie].is_closed or not link.is_closed { continue }
    closing = ",close,S{tie},"
    at = @rows.find_last_where(rows => rows.contains(closing)) else panic("a row closed it")
    row = @rows[at].lines().last_where(line => line.contains(closing)) else panic("it was found")
    if @clock.day(@snapshots[at].at) <= last { found.push((tie, @place_of(row))) }
  }

  found
}

// Returns the last line with this row, whatever its cause, in the first log that has it.
fn Model.place_of(self, row: Str) -> Text {
  for log in @logs() {
    found = log.text.lines().find_last_where(line => line.cut_last(',').0 == row.cut_last(',').0)
    if found is some(at) { return "{log.name}:{at + 1}" }
  }

  panic("every row is in a log")
}

fn Snapshot.feeds_fault(self, node: Int) -> Bool {
  @faults[node] > 0 and @links.any(link => {
    link.is_closed
      and ((link.from == node and @power[link.to]) or (link.to == node and @power[link.from]))
  })
}

// Returns the section of each fault that gets a warning, by the rule in NOTES.md.
pub fn Model.fed_faults(self, first: Date, last: Date) -> List<Int> {
  @logged
    .filter_map(row => row.faulted.map(node => (row.at, node)))
    .filter(((at, node)) => node >= 2 and @clock.day(at) <= last and @is_left_fed(at, node, first))
    .map(((_, node)) => node)
}

fn Model.is_left_fed(self, fault: Moment, node: Int, first_day: Date) -> Bool {
  since_fault = @snapshots.filter(snapshot => snapshot.at >= fault)
  for at, snapshot in since_fault {
    if snapshot.faults[node] == 0 { break }
    if not snapshot.feeds_fault(node) { continue }
    end = since_fault[at..].first_where(later => not later.feeds_fault(node))?.at else return true
    is_overdue = end - snapshot.at >= @shortest
    has_period_begun = @snapshots.any(each => each.at <= end and @clock.day(each.at) >= first_day)
    if is_overdue and has_period_begun { return true }
  }

  false
}

// A past day's SAIDI in minutes, with its date counted from the period's first day.
data PastDay { offset: PastOffset, saidi: PastSaidi }
type PastOffset = Int where -9 <= it <= 1
type PastSaidi = zero | hours(Hours) | thousandths(u16)
pub type PastDays = List<PastDay> where it.size <= 12
pub type Halves = Int where 0 <= it <= 6

pub data History { saidi_by_offset: Map<Int, F64>, multiple: F64 }

pub fn History.new(days: PastDays, multiple: Halves) -> History {
  var saidi_by_offset = Map<Int, F64>()
  for day in days {
    saidi_by_offset[day.offset] = match day.saidi {
      :zero => 0
      :hours(count) => F64(60 * count)
      :thousandths(count) => F64(count) / 1000
    }
  }

  History { saidi_by_offset, multiple: F64(multiple) / 2 }
}

// A history whose days all had one SAIDI has that as its threshold.
pub fn History.flat(saidi: F64) -> History {
  History { saidi_by_offset: Map.of_pairs([(-2, saidi), (-1, saidi)]), multiple: 2.5 }
}

fn History.dated_rows(self, first_day: Date) -> List<(Date, Text)> {
  @saidi_by_offset.map((offset, saidi) => {
    day = first_day.plus_days(offset) else panic("it's near")
    (day, "{day},{saidi}\n")
  })
}

pub fn History.file(self, first_day: Date) -> File {
  rows = @dated_rows(first_day).map(((_, row)) => row)
  File { name: "past.csv", text: "date,saidi\n" + rows.join("") }
}

// Returns the files, and their warnings.
pub fn History.split(self, first_day: Date, split: Split) -> (List<File>, List<Text>) {
  rows = @dated_rows(first_day)
  (split.files("history", "date,saidi\n", _ => rows), split.warnings("history", rows))
}

// Returns the threshold and the number of days that set it, or none if there are too few.
pub fn History.threshold(self) -> (F64, Int)? {
  var count = 0, mean = 0.0, squares = 0.0
  for offset, saidi in @saidi_by_offset {
    if offset >= 0 or saidi == 0 { continue }

    // This is Welford's method, so that it's not the program's.
    count += 1
    difference = saidi.ln() - mean
    mean += difference / F64(count)
    squares += difference * (saidi.ln() - mean)
  }

  if count < 2 { return none }
  ((mean + @multiple * (squares / F64(count - 1)).sqrt()).exp(), count)
}
