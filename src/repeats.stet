// Joins logs that overlap, by skipping the rows that repeat an earlier log's.
import ./causes { Cause }
import ./event_log { Event }
import ./grid { Change }
import ./input { Place }

// What a repeat has in common with the earlier row. A Change stands for an action and a name.
data Row { at: Moment, change: Change }

fn Row.of(event: Event) -> Row {
  // The claims below share this with the code, so it can't be left to drift.
  claim result.at == event.at and result.change == event.change

  Row { at: event.at, change: event.change }
}

spec fn times(events: [Event], row: Row) -> Int { events.count(event => Row.of(event) == row) }

// The events of `log` that are left once each `earlier` one has been matched with the first that's
// like it.
spec fn extras(log: [Event], earlier: [Event]) -> [Event] {
  claim every event in result { log.has(event) }

  last = log.last() else return []
  rest = extras(log[..log.size - 1], earlier)
  if times(log, Row.of(last)) > times(earlier, Row.of(last)) { rest + [last] } else { rest }
}

// The cause that's written on the row's nth time in these events.
spec fn cause_on(events: [Event], row: Row, nth: Int) -> Cause? {
  claim if nth > times(events, row) { result is none }

  last = events.last() else return none
  if Row.of(last) == row and times(events, row) == nth { return last.cause }
  cause_on(events[..events.size - 1], row, nth)
}

spec fn is_merged(merged: Cause?, a: Cause?, b: Cause?) -> Bool {
  merged == (a else b) and merged == (b else a)
}

data WrittenCause { cause: Cause, place: Place }

// The events of the logs so far, without their repeats. `most` has the most times that any one of
// those logs has each row. `causes` has the first cause that any of them wrote on a row's nth time.
pub type Logs {
  pub readonly events: List<Event>,
  most: Map<Row, Size>,
  causes: Map<(Row, Size), WrittenCause>,
}
  claim every row: Row { (@most.get(row) else 0) == times(@events, row) }

spec fn Logs.cause(self, row: Row, nth: Size) -> Cause? { @causes.get((row, nth))?.cause }

pub fn Logs.new() -> Logs { Logs { events: [], most: Map(), causes: Map() } }

// Adds one log's events, in the order they're written, and returns how many were repeats.
pub fn Logs.add(edit self, take log: List<Event>) -> Size {
  // The earlier events keep their places, and all that's skipped is counted.
  claim if succeeds { @events == old @events + extras(old log, old @events) }
  claim if succeeds { @events.size + result == (old @events).size + (old log).size }

  // No event is lost or doubled, whichever log came first.
  claim if succeeds {
    every row: Row {
      times(@events, row) == max(times(old @events, row), times(old log, row))
    }
  }

  // A written cause fills in a blank. None is lost, made up or overruled, whichever log came first.
  claim if succeeds {
    every row: Row, nth: Size {
      is_merged(@cause(row, nth), (old self).cause(row, nth), cause_on(old log, row, nth))
    }
  }

  // Only a written cause can get a log refused here.
  claim if fails {
    any event in old log { event.cause is not none }
  }

  var seen = Map<Row, Size>(), count = 0
  for done, event in take log {
    invariant @events == old @events + extras((old log)[..done], old @events)
    invariant @events.size + count == (old @events).size + done
    invariant every each: Row { (seen.get(each) else 0) == times((old log)[..done], each) }
    invariant every each: Row { (@most.get(each) else 0) == times(@events, each) }
    invariant every each: Row {
      (@most.get(each) else 0) == max(times(old @events, each), seen.get(each) else 0)
    }

    invariant every each: Row, n: Size {
      is_merged(@cause(each, n), (old self).cause(each, n), cause_on((old log)[..done], each, n))
    }

    row = Row.of(event)
    nth = (seen.get(row) else 0) + 1
    seen[row] = nth

    // Skipping a different cause would let the order of the files choose between them.
    if event.cause is some(cause) {
      first = @causes.get_or_insert((row, nth), WrittenCause { cause, place: event.place })
      if first.cause != cause {
        fail event.place.problem("this repeats {first.place}, but has a different cause")
      }
    }

    if nth <= (@most.get(row) else 0) {
      count += 1
    } else {
      @most[row] = nth
      @events.push(event)
    }
  }

  count
}

// Whether `filled` is the event, which is its row's nth, with any cause that was written on it.
spec fn Logs.is_filled_in(self, filled: Event, event: Event, nth: Int) -> Bool {
  Size.of(nth) is some(n)
    and filled == Event { ..event, cause: @cause(Row.of(event), n) else event.cause }
}

// Returns the events, each with the cause that any of the logs wrote on it.
pub fn Logs.into_events(take self) -> List<Event> {
  claim result.size == (old @events).size
  claim every at, event in old @events {
    (old self).is_filled_in(result[at], event, times((old @events)[..at + 1], Row.of(event)))
  }

  var events = take @events, seen = Map<Row, Size>()
  if @causes.is_empty() { return events }

  for done, edit event in events {
    invariant every each: Row {
      (seen.get(each) else 0) == times((old @events)[..done], each)
    }

    row = Row.of(event)
    nth = (seen.get(row) else 0) + 1
    seen[row] = nth
    if @causes.get((row, nth)) is some(written) { event.cause = written.cause }
  }

  events
}
