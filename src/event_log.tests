import tzdata
import ./samples {
  dated_log, log_csv, log_with_causes, one_day_log, sample_events, sample_network, warnings_from,
}

fn read_rows(rows: Str, zone_name: Str? = none) -> List<Event> {
  sample_events(dated_log([rows]), zone_name.map(name => tzdata.load(name) else panic("it exists")))
}

fn problem_with(row: Str, zone_name: Str? = none) -> Text {
  _ = read_rows(row, zone_name) catch e { return e.message }
  "nothing"
}

test "events are sorted by time, and those at one time keep their order" {
  events = read_rows("""
    2026-03-01 12:00,repair,B
    2026-03-01T10:00:00,Open,S1
    2026-03-01 10:00,close,S1
    2026-03-01 09:59:59.5,fault,B
    """)

  expect events.map(event => event.change) == [:fault(3), :open(1), :close(1), :repair(3)]
  expect events.map(event => event.place.line) == [5, 3, 4, 2]
  expect events[1].at - events[0].at == 500ms
}

test "an event's day is the local one" {
  time_cell = each("2026-03-01 23:30", "2026-03-01T23:30-06:00", "2026-03-02T05:30Z")
  event = read_rows("{time_cell},open,S1", "America/Chicago")[0]
  expect "{event.day} {event.at}" == "2026-03-01 2026-03-02T05:30:00.000Z"
}

test "the hour that the clocks skip isn't counted" {
  events = read_rows("2026-03-08 01:30,open,S1\n2026-03-08 03:30,close,S1", "America/Chicago")
  expect events[1].at - events[0].at == 1h
}

test "a time isn't guessed at" {
  expect problem_with("2026-11-01 01:30,open,S1", "America/Chicago")
    == "log.csv:2: the clocks showed this time twice, so add its offset, as in 01:30-05:00"
  expect problem_with("2026-11-01 01:30-05:00,open,S1", "America/Chicago") == "nothing"
  expect problem_with("2026-03-08 02:30,open,S1", "America/Chicago")
    == "log.csv:2: the clocks skipped this time"
}

test "any offset needs a zone, even one of zero" {
  row = "2026-03-01T23:30{each("-06:00", "Z", "z", "+00:00", "-00:00", "+0000", " +00")},open,S1"
  expect problem_with(row)
    == "log.csv:2: this time has an offset, so give --zone to say when midnight is"
  expect problem_with(row, "UTC") == "nothing"
}

const wrong_year = "log.csv:2: this time's local day isn't in a year from 1980 to 2099"

test "a time's local day has to be from 1980 to 2099" {
  zone_name = each(none, some("America/Chicago"), some("Asia/Tokyo"))
  for cell in ["1980-01-01 00:00", "1979-12-31 24:00", "2099-12-31 23:59:59.999999"] {
    expect problem_with("{cell},open,S1", zone_name) == "nothing"
  }

  for cell in ["1979-12-31 23:59:59.999999", "2099-12-31 24:00", "9999-12-31 23:59:60"] {
    expect problem_with("{cell},open,S1", zone_name) == wrong_year
  }
}

test "it's the local day's year that matters, and not the written one" {
  expect problem_with("2100-01-01 05:59Z,open,S1", "America/Chicago") == "nothing"
  expect problem_with("2100-01-01 06:00Z,open,S1", "America/Chicago") == wrong_year
  expect problem_with("1980-01-01 05:59Z,open,S1", "America/Chicago") == wrong_year
  expect problem_with("1979-12-31 15:00Z,open,S1", "Asia/Tokyo") == "nothing"
}

test "a wrong year is named even if the clocks skipped or repeated that time" {
  cell = each("1976-04-25 02:30", "1976-10-31 01:30")
  expect problem_with("{cell},open,S1", "America/Chicago") == wrong_year
}

test "a malformed time is refused" {
  cell = each("", "2026-03-01", "2026-02-30 10:00", "3/1/2026 10:00", "2026-03-01 25:00")
  expect problem_with("{cell},open,S1").starts_with("log.csv:2: \"{cell}\" isn't a time")
}

test "an action has to suit a part of the network" {
  expect problem_with("2026-03-01 10:00,trip,S1")
    == `log.csv:2: the action "trip" isn't open, close, fault or repair`
  expect problem_with("2026-03-01 10:00,open,S9")
    == `log.csv:2: the network has nothing called "S9"`
  expect problem_with("2026-03-01 10:00,open,A") == `log.csv:2: "A" isn't a switch or a tie`
  expect problem_with("2026-03-01 10:00,fault,T")
    == `log.csv:2: "T" isn't a section or a substation`
}

test "a log that has both local times and UTC needs a zone" {
  rows = "2026-03-01 10:00,open,S2\n2026-03-01 17:00Z,close,S2"
  expect problem_with(rows)
    == "log.csv:3: this time has an offset, so give --zone to say when midnight is"

  events = read_rows(rows, "America/Chicago")
  expect events[1].at - events[0].at == 1h
}

table Suffix | text: Str {
  local      | ""
  utc        | "Z"
  zero       | "+00:00"
  central    | "-06:00"
}

// Reads each time from a file of its own, and returns how long after the earliest each one is.
fn spacing(times: [(u8, Suffix)], local_zone: Zone?) -> List<Duration> {
  files = times.map(((hour, suffix)) => {
    log_csv(one_day_log(["{(hour % 24).zero_pad(2)}:00{suffix.text},fault,B"]))
  })

  events = read(files, sample_network(), local_zone).events
  events.map(event => event.at - events[0].at)
}

test "leaving out a zone whose clocks don't change never changes how long anything took" (
  times: List<(u8, Suffix)>,
) {
  without_zone = spacing(times, none) catch problem {
    expect problem.message.contains("give --zone")
    expect times.any(each => each.1 is not :local)
    return
  }

  expect times.all(each => each.1 is :local)
  expect without_zone == spacing(times, tzdata.load("Asia/Tokyo") else panic("it exists"))
}

// Returns the cause that's written on each row, or "-".
fn written_causes(texts: [Str], needs_causes: Bool = true) -> List<Text> {
  log = read(texts.map(log_csv), sample_network(), none, needs_causes)
  log.events.map(event => event.cause.map(cause => log.causes.names[cause]) else "-")
}

test "a cause is read from faults and opens only, trimmed and with A to Z in lower case" {
  log = """
    time,action,name, Cause
    2026-03-01 10:00,fault,B, Fallen TREE\t
    2026-03-01 10:01,open,S1,ÉCLAIR
    2026-03-01 10:02,open,S2,\t
    2026-03-01 10:03,repair,B,crew
    2026-03-01 10:04,close,S1,crew
    """

  expect written_causes([log]) == ["fallen tree", "Éclair", "-", "-", "-"]
}

test "one log may have causes while another has no such column" {
  with_causes = "cause,time,action,name\ntree,2026-03-01 10:00,fault,B"
  without = one_day_log(["10:00,fault,C"])
  expect written_causes([with_causes, without]) == ["tree", "-"]
}

test "two cause columns are refused only if causes are needed" {
  log = "time,action,name,cause,CAUSE\n2026-03-01 10:00,fault,B,tree,wind"
  expect written_causes([log], needs_causes: false) == ["-"]
  expect written_causes([log]) fails input.Problem {
    message: `log.csv:1: the header has more than one column "cause"`,
  }
}

// Makes the files 1.csv, 2.csv and so on from these rows, which are all on March 1.
fn numbered_logs(logs: [List<Str>]) -> List<File> {
  List.filled_by(logs.size, at => File { name: "{at + 1}.csv", text: one_day_log(logs[at]) })
}

fn read_logs(logs: [List<Str>]) -> EventLog { read(numbered_logs(logs), sample_network(), none) }

fn warnings_of(logs: [List<Str>]) -> List<Text> {
  warnings_from(warn => read(numbered_logs(logs), sample_network(), none, warn: warn))
}

fn places(log: EventLog) -> Text { log.events.map(event => "{event.place}").join(" ") }

test "a repeat has an earlier log's time, action and name" {
  logs: List<List<Str>> = [
    ["10:00,fault,B"],
    ["10:00:00.000001,fault,B", "10:00,repair,B", "10:00,fault,C", "10:00:00.0,FAULT, B"],
  ]

  expect places(read_logs(logs)) == "1.csv:2 2.csv:3 2.csv:4 2.csv:2"
  expect warnings_of(logs)
    == ["2.csv: skipped 1 row that repeats an earlier log, so check that it's the right file"]
}

test "the earlier row keeps its place among those that share its time" {
  log = read_logs([
    ["10:00,fault,B", "10:00,open,S1"],
    ["10:00,open,S2", "10:00,open,S1", "10:00,fault,B"],
  ])

  expect places(log) == "1.csv:2 1.csv:3 2.csv:2"
}

test "rows beyond the most that any one earlier log has are extra, and are the last ones" {
  row = "10:00,fault,B"
  logs: List<List<Str>> = [[row, row], [row], [row, row], [row, row, row], [row, row, row]]
  expect places(read_logs(logs)) == "1.csv:2 1.csv:3 4.csv:4"
  expect warnings_of(logs).map(warning => Text(warning.cut_text(" row").0))
    == ["2.csv: skipped 1", "3.csv: skipped 2", "4.csv: skipped 2", "5.csv: skipped 3"]
}

test "a log that has a row that can't be read is refused, even if the rest are repeats" {
  expect read_logs([["10:00,fault,B"], ["10:00,fault,B", "10:00,fault,B,"]]) fails input.Problem {
    message: "2.csv:3: a row has a different number of cells than the header",
  }
}

// Returns the causes that are kept, if each log has a fault on B at one time for each of its cells.
fn kept_causes(logs: [List<Str>], needs_causes: Bool = true) -> List<Text> {
  texts = logs.map(cells => {
    rows = cells.map(cell => "10:00,fault,B,{cell}")
    log_with_causes(rows.map(row => row[..]))
  })

  written_causes(texts.map(text => text[..]), needs_causes)
}

test "a repeat with the same cause is skipped, and so is one if either has none" {
  expect kept_causes([["tree", "wind"], [" TREE", "Wind", "ice"]]) == ["tree", "wind", "ice"]
  expect kept_causes([["tree"], [""]]) == ["tree"]
  expect kept_causes([[""], ["tree"]]) == ["tree"]
}

test "a repeat with a different cause is refused, but only if causes are needed" {
  logs: List<List<Str>> = [[each("wind", "unknown")], ["tree"]]
  expect kept_causes(logs, needs_causes: false) == ["-"]
  expect kept_causes(logs) fails input.Problem {
    message: "log.csv:2: this repeats log.csv:2, but has a different cause",
  }
}

test "a blank doesn't hide that two other logs disagree" {
  var logs: List<List<Str>> = [["ice", "tree"], ["ice", "wind"]]
  logs.insert(each(0..3), ["ice", ""])
  expect kept_causes(logs) fails input.Problem {
    message: "log.csv:3: this repeats log.csv:3, but has a different cause",
  }
}

// There are few of these, so that generated logs share many.
table Line     | row: Str {
  fault        | "10:00,fault,B"
  repair       | "10:00,repair,B"
  fault_nearby | "10:00,fault,C"
  fault_later  | "10:01,fault,B"
}

test "any logs keep, in order, just the rows that no earlier log has as many times" (
  logs: [List<Line>; 4],
) {
  var kept = List<(Bool, Text)>()
  for number, log in logs {
    for at, line in log {
      nth = log[..at + 1].count(each => each == line)
      if logs[..number].all(earlier => earlier.count(each => each == line) < nth) {
        kept.push((line is :fault_later, "{number + 1}.csv:{at + 2}"))
      }
    }
  }

  expect places(read_logs(logs.map(log => log.map(line => line.row))))
    == kept.sorted_by(((is_later, _)) => is_later).map(((_, place)) => place).join(" ")
}

table Cell | text: Str {
  blank    | ""
  spaces   | " "
  tree     | "tree"
  wind     | "wind"
}

type Cells = List<Cell> where it.size <= 3

test "a row has the cause that any log wrote on it, and is refused if they wrote two" (
  logs: [Cells; 4],
) {
  written = List.filled_by(logs.map(log => log.size).max() else 0, nth => {
    [Cell.tree, :wind].filter(cause => logs.any(log => log.get(nth) == cause))
  })

  texts = logs.map(log => log.map(cell => cell.text))
  if written.any(found => found.size > 1) {
    expect kept_causes(texts) fails input.Problem { .. }
  } else {
    expect kept_causes(texts) == written.map(found => Text(found.first()?.text else "-"))
  }
}

test "a row whose cause is filled in keeps its place" {
  files = [
    File { name: "1.csv", text: one_day_log(["10:00,fault,B", "10:00,fault,C"]) },
    File { name: "2.csv", text: log_with_causes(["10:00,fault,B,tree"]) },
  ]

  expect places(read(files, sample_network(), none, needs_causes: true)) == "1.csv:2 1.csv:3"
}

test "a no-break space doesn't make repeats disagree, but a part's name keeps it" {
  expect kept_causes([["\u{a0}"], ["ice\u{a0}storm"], ["ice storm\u{a0}"]]) == ["ice storm"]
  expect problem_with("2026-03-01 10:00,open,S1\u{a0}")
    == "log.csv:2: the network has nothing called \"S1\u{a0}\""
}
