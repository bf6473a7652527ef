// Why taking the log an instant at a time gives each outage once, and whole.
part of outages

proof fn contradiction_joins(network: Network, events: [Event], done: Int, next: Int) {
  require 0 <= done <= next <= events.size
  claim has_contradiction(network, [], events[..next])
    == (has_contradiction(network, [], events[..done])
      or has_contradiction(network, changes_of(events[..done]), events[done..next]))
  claim if has_contradiction(network, [], events[..next]) { has_contradiction(network, [], events) }
}

// No instant is partly among the first `done` events.
spec fn is_boundary(events: [Event], done: Int) -> Bool {
  0 <= done <= events.size
    and (done == 0 or done == events.size or events[done - 1].at < events[done].at)
}

spec fn is_past(events: [Event], done: Int, at: Moment) -> Bool {
  0 < done <= events.size and at <= events[done - 1].at
}

// The events after the first `done` come too late to matter at this time.
spec fn is_settled(events: [Event], done: Int, micros: Int) -> Bool {
  if events.get(done) is some(next) { micros < next.at.micros() } else { true }
}

spec fn open_count(onset: Onset?, micros: Int) -> Int {
  if onset is some(began) and began.at.micros() <= micros { 1 } else { 0 }
}

// After the first `done` events, each node without power has the onset of its outage.
spec fn are_onsets(network: Network, events: [Event], done: Int, onsets: [Onset?]) -> Bool {
  0 <= done <= events.size and onsets.size == network.nodes.size and every node, onset in onsets {
    (onset is none) == has_power_after(network, changes_of(events[..done]), node)
      and if onset is some(began) {
        is_onset(network, events, node, began.at, began.day)
          and (is_past(events, done, began.at) or (done == 0 and began.at == events[0].at))
      } else {
        true
      }
  }
}

spec fn is_counted_once(
  network: Network,
  events: [Event],
  node: Int,
  micros: Int,
  onset: Onset?,
  outages: [Outage],
) -> Bool {
  outages.count(outage => outage.covers(node, micros)) + open_count(onset, micros)
    == if has_power_at(network, events, node, micros) { 0 } else { 1 }
}

// What `trace` claims of each moment is true of those that are settled.
spec fn is_covered(
  network: Network,
  events: [Event],
  done: Int,
  onsets: [Onset?],
  outages: [Outage],
) -> Bool {
  events.size > 0 and every node, onset in onsets {
    every micros: Int {
      if micros >= events[0].at.micros() and is_settled(events, done, micros) {
        is_counted_once(network, events, node, micros, onset, outages)
      }
    }
  }
}

// Between two instants, power is as the earlier events left it.
proof fn power_between(network: Network, events: [Event], done: Int, node: Int, micros: Int) {
  require is_in_order(events), 0 <= done <= events.size
  require done == 0 or events[done - 1].at.micros() <= micros, is_settled(events, done, micros)
  claim has_power_at(network, events, node, micros)
    == has_power_after(network, changes_of(events[..done]), node)

  filter_none(events[done..], event => event.at.micros() <= micros)
}

// What `advance` does to one instant keeps the whole trace right.
proof fn one_more_instant(
  network: Network,
  events: [Event],
  done: Int,
  next: Int,
  before: [Onset?],
  after: [Onset?],
  outages: [Outage],
  ended: [Outage],
) {
  require is_in_order(events), is_boundary(events, done), is_boundary(events, next), done < next
  require events[next - 1].at == events[done].at
  require are_onsets(network, events, done, before),
    is_covered(network, events, done, before, outages)
  require every outage in outages { is_past(events, done, outage.end) }
  require after.size == before.size
  require every node, onset in after {
    onset
      == if has_power_after(network, changes_of(events[..next]), node) {
        none
      } else {
        some(before[node] else Onset {
          at: events[done].at,
          day: events[done].day,
          cause: onset?.cause else causes.unknown,
        })
      }
  }

  require every node, onset in before {
    ended.count(outage => outage.node == node)
      == if onset is not none and after[node] is none { 1 } else { 0 }
  }

  require every outage in ended {
    outage.node < before.size
      and before[outage.node] == Onset { at: outage.start, day: outage.day, cause: outage.cause }
      and outage.end == events[done].at
  }

  claim are_onsets(network, events, next, after)
  claim is_covered(network, events, next, after, outages + ended)
  claim every outage in ended { is_whole(network, events, outage) }

  spec now = events[done].at.micros()
  prove every node in 0..before.size {
    has_power_at(network, events, node, now - 1) == (before[node] is none)
      and has_power_at(network, events, node, now) == (after[node] is none)
  } by {
    power_between(network, events, done, node, now - 1)
  }

  prove every node, onset in after {
    every micros: Int {
      if micros >= events[0].at.micros() and is_settled(events, next, micros) {
        is_counted_once(network, events, node, micros, onset, outages + ended)
      }
    }
  } by {
    if micros >= now {
      // No outage that had already ended reaches this far.
      prove outages.count(outage => outage.covers(node, micros)) == 0
    } else if open_count(before[node], micros) == 1 {
      // An earlier moment moves from the open outage to the one that has just ended, if one has.
      count_same(ended, outage => outage.covers(node, micros), outage => outage.node == node)
    }
  }
}

spec fn are_explained(network: Network, events: [Event], onsets: [Onset?]) -> Bool {
  every node, onset in onsets {
    if onset is some(began) { began.cause == cause_at(network, events, node, began.at) }
  }
}

proof fn spare_line_is_unknown(network: Network, events: [Event]) {
  require is_in_order(events), events.size > 0
  claim every node in 0..network.nodes.size {
    has_power_after(network, [], node)
      or cause_at(network, events, node, events[0].at) == causes.unknown
  }
}

// The causes that `advance` gives are those for the time of its instant.
proof fn still_explained(
  network: Network,
  events: [Event],
  done: Int,
  next: Int,
  before: [Onset?],
  after: [Onset?],
) {
  require is_in_order(events), is_boundary(events, done), is_boundary(events, next), done < next
  require events[next - 1].at == events[done].at
  require are_explained(network, events, before), after.size == before.size
  require every node, onset in after {
    if onset is some(began) and onset != before[node] {
      began.at == events[done].at
        and loses_power(network, events, done, next, node)
        and began.cause == cause_of(network, events, done, next, node)
    }
  }

  claim are_explained(network, events, after)

  spec now = events[done].at
  prove events[..done].count(event => event.at < now) == done
    and events[done..].count(event => event.at < now) == 0
  prove events[..next].count(event => event.at <= now) == next
    and events[next..].count(event => event.at <= now) == 0
}
