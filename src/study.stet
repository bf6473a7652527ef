// Takes the user's files as far as the interruptions that every command reports on.
import time { Date }
import zone { Zone }
import ./causes { Causes, is_named }
import ./counting { Interruption, Period }
import ./event_log
import ./exclusions { Exclusions }
import ./fed_faults
import ./gaps
import ./input { File }
import ./long_outages
import ./network { Network }
import ./network_file
import ./outages { Outage }
import ./ties
import ./warning { Warning, ignore }

pub data Choices {
  shortest: Duration,
  from: Date?,
  to: Date?,
  local_zone: Zone?,
  is_by_cause: Bool = false,
  excluded: List<Text> = [],  // Causes, as the user wrote them.
}

fn Choices.needs_causes(self) -> Bool { @is_by_cause or not @excluded.is_empty() }

pub type Study {
  pub readonly choices: Choices,
  pub readonly network: Network,
  pub readonly causes: Causes,
  pub readonly period: Period,
  outages: ProofOnly<List<Outage>>,  // All that were traced, whether or not they count.
  pub readonly interruptions: List<Interruption>,
  pub readonly exclusions: Exclusions,
}
  claim @network.customers > 0

  // The outages that count by the user's choices are here, each once, and no others.
  claim @exclusions.offered
    == @outages.filter(outage => counting.counts(outage, @network, @period, @choices.shortest))
  claim @interruptions.map(each => each.outage) == @exclusions.left()
  claim @exclusions.has_shares(@network) and @exclusions.adds_up(@network)

  // The excluded causes are the ones that the user named.
  claim every cause, name in @causes.names {
    @exclusions.totals.has(cause) == is_named(name, @choices.excluded)
  }

  // Each interruption has its section's own feeder and customers.
  claim every each in @interruptions {
    @network.nodes.get(each.outage.node)?.kind == :section(each.feeder, each.customers)
      and each.customers > 0
  }

pub fn Study.new(
  network_files: [File],
  log_files: [File],
  take choices: Choices,
  warn: fn([Warning]) = ignore,
) -> Study {
  network = network_file.read(network_files, warn)
  log = event_log.read(log_files, network, choices.local_zone, choices.needs_causes(), warn)
  events = log.events
  var causes = take log.causes
  excluded = causes.add_all(choices.excluded)
  period = Period.choose(choices.from, choices.to, events)
  clock = choices.local_zone else Zone.new_utc()
  trace = outages.trace(
    network,
    events,
    outage => counting.counts(outage, network, period, choices.shortest),
    outage => long_outages.is_very_long(outage, network, period, clock),
    excluded,
  )

  interruptions = counting.interruptions(network, trace, period)
  warn(fed_faults.warnings(network, events, period, choices.shortest))
  warn(ties.warnings(network, events, period))
  warn(trace.tally.warnings(network, choices.local_zone))
  warn(gaps.warnings(events, period))
  warn(trace.exclusions.warnings(causes))

  Study {
    choices,
    network,
    causes,
    period,
    outages: trace.outages,
    interruptions,
    exclusions: trace.exclusions,
  }
}
