// Joins logs that overlap. A row that repeats an earlier log's is skipped, but its cause fills in
// that row's blank, and is refused if that row has another.
import ./causes { Cause }
import ./event_log { Event }
import ./grid { Change }
import ./input { Place }

// What a repeat has in common with the earlier row. A Change stands for an action and a name.
data Row { at: Moment, change: Change }

fn Row.of(event: Event) -> Row {
  // The claims below share this with the code, so it can't be left to drift.
  claim result.at == event.at and result.change == event.change

  Row { at: event.at, change: event.change }
}

spec fn times(events: [Event], row: Row) -> Int { events.count(event => Row.of(event) == row) }

// The events of `log` that are left once each `earlier` one has been matched with the first that's
// like it.
spec fn extras(log: [Event], earlier: [Event]) -> [Event] {
  claim every event in result { log.has(event) }

  last = log.last() else return []
  rest = extras(log[..log.size - 1], earlier)
  if times(log, Row.of(last)) > times(earlier, Row.of(last)) { rest + [last] } else { rest }
}

// Where these events have the row for the nth time.
spec fn position(events: [Event], row: Row, nth: Int) -> Int? {
  claim (result is not none) == (1 <= nth <= times(events, row))
  claim if result is some(at) { 0 <= at < events.size and Row.of(events[at]) == row }
  claim if result is some(at) { times(events[..at + 1], row) == nth }

  last = events.last() else return none
  if Row.of(last) == row and times(events, row) == nth { return events.size - 1 }
  position(events[..events.size - 1], row, nth)
}

// The cause that's written on the row's nth time in these events.
spec fn cause_on(events: [Event], row: Row, nth: Int) -> Cause? {
  claim if nth > times(events, row) { result is none }

  events[try position(events, row, nth)].cause
}

spec fn is_merged(merged: Cause?, a: Cause?, b: Cause?) -> Bool {
  merged == (a else b) and merged == (b else a)
}

spec fn are_merged(merged: [Event], a: [Event], b: [Event]) -> Bool {
  every row: Row, nth: Size {
    is_merged(cause_on(merged, row, nth), cause_on(a, row, nth), cause_on(b, row, nth))
  }
}

spec fn differ_only_in_causes(a: [Event], b: [Event]) -> Bool {
  a.size == b.size and every at, event in a { event == Event { ..b[at], cause: event.cause } }
}

// The logs so far, joined.
pub type Logs {
  // Their events without the repeats, each with the cause that any of the logs wrote on it.
  pub readonly events: List<Event>,
  positions: Map<(Row, Size), Size>,  // Where `events` has each row for the nth time.
  filled_from: Map<Size, Place>,      // The repeat that filled in the cause at a position.
}
  claim every row: Row, nth: Size { @positions.get((row, nth)) == position(@events, row, nth) }

pub fn Logs.new() -> Logs { Logs { events: [], positions: Map(), filled_from: Map() } }

// Adds one log's events, in the order they're written, and returns how many were repeats.
pub fn Logs.add(edit self, take log: List<Event>) -> Size {
  // The earlier events keep their places, and all that's skipped is counted.
  claim if succeeds {
    differ_only_in_causes(@events, old @events + extras(old log, old @events))
  }

  claim if succeeds { @events.size + result == (old @events).size + (old log).size }

  // No event is lost or doubled, whichever log came first.
  claim if succeeds {
    every row: Row {
      times(@events, row) == max(times(old @events, row), times(old log, row))
    }
  }

  // A written cause fills in a blank. None is lost, made up or overruled, whichever log came first.
  claim if succeeds { are_merged(@events, old @events, old log) }

  // Only a written cause can get a log refused here.
  claim if fails {
    any event in old log { event.cause is not none }
  }

  var seen = Map<Row, Size>(), count = 0
  for done, event in take log {
    invariant differ_only_in_causes(@events, old @events + extras((old log)[..done], old @events))
    invariant @events.size + count == (old @events).size + done
    invariant every each: Row { (seen.get(each) else 0) == times((old log)[..done], each) }
    invariant every each: Row, n: Size { @positions.get((each, n)) == position(@events, each, n) }
    invariant every each: Row {
      times(@events, each) == max(times(old @events, each), seen.get(each) else 0)
    }

    invariant are_merged(@events, old @events, (old log)[..done])

    row = Row.of(event)
    nth = (seen.get(row) else 0) + 1
    seen[row] = nth

    if @positions.get((row, nth)) is some(at) {
      @fill_in_cause(at, event)
      count += 1
    } else {
      @positions[(row, nth)] = @events.size
      @events.push(event)
    }
  }

  count
}

// Gives the event at this position any cause that its repeat has.
fn Logs.fill_in_cause(edit self, at: Size, repeat: Event) {
  cause = repeat.cause else return
  if @events[at].cause is none {
    @events[at].cause = cause
    @filled_from[at] = repeat.place
  } else if @events[at].cause != cause {
    // Skipping this would let the order of the files choose between the causes.
    first = @filled_from.get(at) else @events[at].place
    fail repeat.place.problem("this repeats {first}, but has a different cause")
  }
}

pub fn Logs.into_events(take self) -> List<Event> {
  claim result == old @events

  take @events
}
