// Reads the log of faults and switching.
import time
import zone { Zone }
import ./causes { Cause, Causes }
import ./grid { Change }
import ./input { File, Place }
import ./network { Network }
import ./repeats { Logs }
import ./warning { Warning, ignore }

// `day` is the local date at the time `at`. `cause` is what's written on a fault or an open.
pub data Event { at: Moment, day: time.Date, change: Change, cause: Cause?, place: Place }

pub data EventLog { events: List<Event>, causes: Causes }

// A time outside these years is a mistake, or an export's way of saying "not yet".
const first_year = 1980
const last_year = 2099

type Action = open | close | fault | repair

pub spec fn is_in_order(events: [Event]) -> Bool { events.sorted((a, b) => a.at < b.at) }

// Returns the events in order of time, without those that repeat an earlier file's. Those with the
// same time stay in the order they were given.
// With no `local_zone`, times are read on a clock that never changes, and can't have an offset.
// Unless it `needs_causes`, that column is ignored like any other, so it can't get a log refused.
pub fn read(
  files: [File],
  network: Network,
  local_zone: Zone?,
  needs_causes: Bool = false,
  warn: fn([Warning]) = ignore,
) -> EventLog {
  claim if succeeds { is_in_order(result.events) }
  claim if succeeds {
    every event in result.events { 1980 <= event.day.year <= 2099 }
  }

  // Midnight is never guessed: a time with an offset gets a day only in the user's own zone.
  claim before moment_and_day(_, written, _) { written.offset is none or local_zone is not none }

  clock = local_zone else Zone.new_utc()
  optional: List<Str> = if needs_causes { ["cause"] } else { [] }
  var logs = Logs.new(), causes = Causes.new(), warnings = List<Warning>()
  for file in files {
    invariant every event in logs.events { 1980 <= event.day.year <= 2099 }

    var log = List<Event>()
    warnings += file.each_row(["time", "action", "name"], (place, cells) => {
      invariant every event in log { 1980 <= event.day.year <= 2099 }

      written = read_time(place, cells[0])
      if written.offset is not none and local_zone is none {
        fail place.problem("this time has an offset, so give --zone to say when midnight is")
      }

      (at, day) = moment_and_day(place, written, clock)
      change = read_change(place, network, cells[1], cells[2])
      cause = if needs_causes and change is :fault(_) | :open(_) {
        causes.add(cells[3])
      } else {
        none
      }

      log.push(Event { at, day, change, cause, place })
    }, optional)

    count = logs.add(log)
    if count > 0 { warnings.push(:repeats(count, file.name, :log)) }
  }

  var events = logs.into_events()
  events.sort_by_int(event => event.at.micros())
  warn(warnings)
  EventLog { events, causes }
}

// Writes a time as the log could have it: in local time, and with its offset if there's a zone.
pub fn time_text(at: Moment, local_zone: Zone?) -> Text {
  match local_zone {
    some(local) => local.format("%F %T%.f%:z", at)
    none => zone.format("%F %T%.f", at)
  }
}

fn read_time(place: Place, cell: Str) -> zone.ParsedTime {
  // A date alone would be read as midnight, but it's likelier to have lost its time in an export.
  if cell.has(':') and zone.parse_iso8601(cell) is some(written) { return written }
  fail place.problem("\"{cell}\" isn't a time such as 2026-03-01 14:05 or 2026-03-01T14:05:30")
}

fn moment_and_day(place: Place, written: zone.ParsedTime, clock: Zone) -> (Moment, time.Date) {
  found = written.moment_in(clock)
  day = if found is :unique(at) { clock.to_local(at).date } else { written.local_time().date }

  // This comes first, since adding an offset wouldn't mend a time in the wrong year.
  if not first_year <= day.year <= last_year {
    fail place.problem("this time's local day isn't in a year from {first_year} to {last_year}")
  }

  match found {
    :unique(at) => (at, day)
    :ambiguous(_, _) =>
      fail place.problem("the clocks showed this time twice, so add its offset, as in 01:30-05:00")
    :skipped(_, _) => fail place.problem("the clocks skipped this time")
  }
}

fn read_change(place: Place, network: Network, word: Str, name: Str) -> Change {
  action = Action.from_name(word.lower_ascii())
    else fail place.problem("the action \"{word}\" isn't open, close, fault or repair")
  part = network.find(name) else fail place.problem("the network has nothing called \"{name}\"")

  match (action, part) {
    (:open, :switch(at)) => :open(at)
    (:close, :switch(at)) => :close(at)
    (:fault, :node(at)) => :fault(at)
    (:repair, :node(at)) => :repair(at)
    (:open | :close, :node(_)) => fail place.problem("\"{name}\" isn't a switch or a tie")
    (:fault | :repair, :switch(_)) =>
      fail place.problem("\"{name}\" isn't a section or a substation")
  }
}
