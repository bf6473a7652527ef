// Inputs that several modules' tests share.
import time
import zone { Zone }
import ./counting { Interruption }
import ./event_log { Event }
import ./history_file
import ./input { File }
import ./network { Network }
import ./network_file
import ./outages { Outage, Unfinished }
import ./study { Choices, Study }
import ./warning { Warning }

// Two feeders with 1,000 customers in all, and an open tie between their far ends:
//
//   North -CB1- A(100) -S1- B(200) -S2- C(300) ·T· D(400) -CB2- South
pub const two_feeders = """
  kind,name,feeder,customers,from,to
  substation,North,,,,
  substation,South,,,,
  section,A,F1,100,,
  section,B,F1,200,,
  section,C,F1,300,,
  section,D,F2,400,,
  switch,CB1,,,North,A
  switch,S1,,,A,B
  switch,S2,,,B,C
  switch,CB2,,,South,D
  tie,T,,,C,D
  """

// Returns net.csv, which has the two feeders and then these rows, from line 13.
pub fn net_csv(more: Str = "") -> File { File { name: "net.csv", text: "{two_feeders}\n{more}" } }

pub fn sample_network(more: Str = "") -> Network { network_file.read([net_csv(more)]) }

// A fault on B. A is back once the fault is isolated, C from the next feeder, and B when it's
// repaired. Then C goes back to its own feeder, without a break.
pub const staged_restoration = """
  time,action,name
  2026-03-01 10:00,fault,B
  2026-03-01 10:00,open,CB1
  2026-03-01 10:20,open,S1
  2026-03-01 10:30,close,CB1
  2026-03-01 10:45,open,S2
  2026-03-01 11:00,close,T
  2026-03-01 12:50,repair,B
  2026-03-01 13:00,close,S1
  2026-03-01 13:10,close,S2
  2026-03-01 13:11,open,T
  """

pub fn log_csv(text: Str) -> File { File { name: "log.csv", text } }

pub fn sample_events(log: Str, local_zone: Zone? = none) -> List<Event> {
  event_log.read([log_csv(log)], sample_network(), local_zone).events
}

// Makes a log from rows such as "2026-03-01 10:00,open,S1".
pub fn dated_log<T: Shown>(rows: [T]) -> Text {
  "time,action,name\n" + rows.map(row => "{row}\n").join("")
}

// Makes a log from rows such as "10:00,open,S1", all on March 1.
pub fn one_day_log(rows: [Str]) -> Text { dated_log(rows.map(row => "2026-03-01 {row}")) }

// Makes a log from rows such as "10:00,open,S1,planned", all on March 1.
pub fn log_with_causes(rows: [Str]) -> Text { one_day_log(rows).replace("name\n", "name,cause\n") }

// Reads a history with these rows.
pub fn sample_history(rows: Str) -> Map<time.Date, F64> {
  history_file.read([File { name: "past.csv", text: "date,saidi\n{rows}" }])
}

pub fn date(text: Str) -> time.Date { time.Date.parse(text) else panic("a test's dates are valid") }

// Reads a time from a log or a listing. One with no offset is in the `local` zone.
pub fn moment_in(local: Zone, cell: Str) -> Moment? {
  written = try zone.parse_iso8601(cell)
  if written.moment_in(local) is :unique(at) { at } else { none }
}

pub data AllOutages { ended: List<Outage>, unfinished: List<Unfinished> }

// Replays the events, and keeps every outage, whether or not it would count.
pub fn all_outages(network: Network, events: [Event]) -> AllOutages {
  var ended = List<Outage>()
  trace = outages.trace(network, events, more => ended.extend(more))
  AllOutages { ended, unfinished: trace.unfinished }
}

// Returns the outages of five minutes or more, over the whole log.
pub fn sample_interruptions(log: Str) -> List<Interruption> {
  choices = Choices { shortest: 5m, from: none, to: none, local_zone: none }
  Study([net_csv()], [log_csv(log)], choices).interruptions
}

pub fn messages(warnings: [Warning]) -> List<Text> { warnings.map(warning => "{warning}") }

// Returns the message of each warning that `stage` passes to the `warn` that it's given.
pub fn warnings_from<T, E>(stage: fn(fn([Warning])) -> T fails E) -> List<Text> {
  var found = List<Text>()
  _ = stage(warnings => found.append(messages(warnings)))
  found
}
