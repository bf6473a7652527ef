// Takes the user's files as far as the interruptions that every command reports on.
import time { Date }
import zone { Zone }
import ./causes { Cause, Causes, is_named }
import ./counting { Interruption, Period, counts }
import ./event_log { Event, is_in_order }
import ./exclusions { Exclusions, customers_out }
import ./fed_faults
import ./gaps
import ./input { File }
import ./long_outages { LongOutages, is_very_long }
import ./network { Network }
import ./network_file
import ./outages { Outage, Trace }
import ./ties
import ./warning { Warning, ignore }

pub data Choices {
  shortest: Duration,
  from: Date?,
  to: Date?,
  local_zone: Zone?,
  is_by_cause: Bool = false,
  excluded: List<Text> = [],  // Causes, as the user wrote them.
}

fn Choices.needs_causes(self) -> Bool { @is_by_cause or not @excluded.is_empty() }

pub type Study {
  pub readonly choices: Choices,
  pub readonly network: Network,
  pub readonly causes: Causes,
  pub readonly period: Period,
  outages: ProofOnly<List<Outage>>,  // All that were traced, whether or not they count.
  pub readonly interruptions: List<Interruption>,
  pub readonly exclusions: Exclusions,
}
  claim @network.customers > 0

  // The outages that count by the user's choices are here, each once, and no others.
  claim @exclusions.offered
    == @outages.filter(outage => counts(outage, @network, @period, @choices.shortest))
  claim @interruptions.map(each => each.outage) == @exclusions.left()
  claim @exclusions.has_shares(@network) and @exclusions.adds_up(@network)

  // The excluded causes are the ones that the user named.
  claim every cause, name in @causes.names {
    @exclusions.totals.has(cause) == is_named(name, @choices.excluded)
  }

  // Each interruption has its section's own feeder and customers.
  claim every each in @interruptions {
    @network.nodes.get(each.outage.node)?.kind == :section(each.feeder, each.customers)
      and each.customers > 0
  }

pub fn Study.new(
  network_files: [File],
  log_files: [File],
  take choices: Choices,
  warn: fn([Warning]) = ignore,
) -> Study {
  network = network_file.read(network_files, warn)
  log = event_log.read(log_files, network, choices.local_zone, choices.needs_causes(), warn)
  events = log.events
  var causes = take log.causes
  excluded = causes.add_all(choices.excluded)
  period = Period.choose(choices.from, choices.to, events)
  clock = choices.local_zone else Zone.new_utc()
  Replay { trace, counted, exclusions, very_long } =
    replay(network, events, period, choices.shortest, clock, excluded)
  interruptions = counting.interruptions(network, counted, trace.unfinished, period)

  warn(fed_faults.warnings(network, events, period, choices.shortest))
  warn(ties.warnings(network, events, period))
  warn(very_long.warnings(network, choices.local_zone))
  warn(gaps.warnings(events, period))
  warn(exclusions.warnings(causes))

  Study { choices, network, causes, period, outages: trace.outages, interruptions, exclusions }
}

// What's kept of the log's outages. Only those that count are stored, and the excluded and the very
// long ones are just added up, so that an outage that doesn't count takes no memory.
data Replay { trace: Trace, counted: List<Outage>, exclusions: Exclusions, very_long: LongOutages }

fn replay(
  network: Network,
  events: [Event],
  period: Period,
  shortest: Duration,
  clock: Zone,
  excluded: [Cause],
) -> Replay {
  proved require is_in_order(events)
  claim if succeeds {
    result.exclusions.offered
        == result.trace.outages.filter(outage => counts(outage, network, period, shortest))
      and result.counted == result.exclusions.left()
      and result.exclusions.is_right(network)
      and every cause: Cause { result.exclusions.totals.has(cause) == excluded.has(cause) }
  }

  claim if succeeds {
    every outage in result.counted { customers_out(outage, network) > 0 }
  }

  claim if succeeds {
    result.very_long.found
      == result.trace.outages.filter(outage => is_very_long(outage, network, period, clock))
  }

  var counted = List<Outage>(), exclusions = Exclusions(excluded), very_long = LongOutages()
  spec var seen = List<Outage>()
  trace = outages.trace(network, events, ended => {
    invariant exclusions.offered == seen.filter(each => counts(each, network, period, shortest))
    invariant counted == exclusions.left()
    invariant every outage in exclusions.offered { customers_out(outage, network) > 0 }
    invariant exclusions.is_right(network)
    invariant every cause: Cause { exclusions.totals.has(cause) == excluded.has(cause) }
    invariant very_long.found == seen.filter(each => is_very_long(each, network, period, clock))

    would_count = ended.filter(each => counts(each, network, period, shortest))
    counted.append(exclusions.take_out(would_count, network))
    very_long.look_at(ended, network, period, clock)
    spec seen += ended
  })

  Replay { trace, counted, exclusions, very_long }
}
