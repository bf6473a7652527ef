// Decides which outages count toward the indices.
import time { Date }
import ./event_log { Event }
import ./input { Problem }
import ./network { Network }
import ./outages { Outage, Unfinished }

// The days that are reported on, including both ends.
pub data Period { first: Date, last: Date } where first <= last

pub fn Period.has(self, day: Date) -> Bool { @first <= day <= @last }

// An end that the user left out is the log's earliest or latest day. That needn't be its first or
// last event's, since some clocks have gone back across midnight.
pub fn Period.choose(from: Date?, to: Date?, events: [Event]) -> Period {
  claim if succeeds and from is some(given) { result.first == given }
  claim if succeeds and to is some(given) { result.last == given }

  // Only the user's own dates can leave an event out of the period.
  claim if succeeds {
    every event in events {
      (from is not none or result.first <= event.day)
        and (to is not none or event.day <= result.last)
    }
  }

  // It's no wider than that, since an earlier start would take days out of the history.
  claim if succeeds and from is none { events.any(event => event.day == result.first) }
  claim if succeeds and to is none { events.any(event => event.day == result.last) }

  // It's refused only if there's no such period.
  claim fails == match (from, to) {
    (some(start), some(end)) => start > end
    (some(start), none) => events.all(event => event.day < start)
    (none, some(end)) => events.all(event => event.day > end)
    (none, none) => events.is_empty()
  }

  days = events.map(event => event.day)
  (some(first), some(last)) = (from else days.min(), to else days.max())
    else fail Problem { message: "the log is empty, so give both --from and --to" }
  if first > last {
    fail Problem { message: "the period would begin on {first}, after it ends on {last}" }
  }

  Period { first, last }
}

// An outage that counts, with the customers who sat through it and the feeder they belong to.
pub data Interruption { outage: Outage, feeder: Size, customers: Size }

pub fn counts(outage: Outage, network: Network, period: Period, shortest: Duration) -> Bool {
  claim result
    == (network.nodes.get(outage.node)?.kind is some(:section(_, customers))
      and customers > 0
      and outage.end.micros() - outage.start.micros() >= shortest.micros()
      and period.first <= outage.day
      and outage.day <= period.last)

  outage.length() >= shortest
    and period.has(outage.day)
    and network.nodes[outage.node].customers() > 0
}

// `counted` has just the outages that count.
pub fn interruptions(
  network: Network,
  counted: [Outage],
  unfinished: [Unfinished],
  period: Period,
) -> List<Interruption> {
  require unfinished.all(out => out.node < network.nodes.size)

  claim if succeeds { result.map(kept => kept.outage) == counted }

  claim if succeeds {
    every kept in result {
      network.nodes[kept.outage.node].kind == :section(kept.feeder, kept.customers)
    }
  }

  // There are no figures while any customer's minutes in the period are unknown.
  claim fails == any out in unfinished {
    network.nodes[out.node].customers() > 0 and out.onset.day <= period.last
  }

  check_finished(network, unfinished, period)
  counted.map(outage => {
    :section(feeder, customers) =
      network.nodes[outage.node].kind else panic("a substation's outage doesn't count")
    Interruption { outage, feeder, customers }
  })
}

// One that began before the period is refused too, since a restoration that's missing from the log
// would hide all of those customers' later outages.
fn check_finished(network: Network, unfinished: [Unfinished], period: Period) {
  for out in unfinished {
    node = network.nodes[out.node]
    if node.customers() > 0 and out.onset.day <= period.last {
      fail Problem {
        message: "\"{node.name}\" lost power on {out.onset.day} and is still out where the "
          + "log ends: add its restoration, or end the period before that day with --to",
      }
    }
  }
}
