// Takes the user's files as far as the interruptions that every command reports on.
import time { Date }
import zone { Zone }
import ./counting { Interruption, Period }
import ./event_log
import ./fed_faults
import ./input { File }
import ./network { Network }
import ./network_file
import ./outages

pub data Choices { shortest: Duration, from: Date?, to: Date?, local_zone: Zone? }

pub type Study {
  pub readonly choices: Choices,
  pub readonly network: Network,
  pub readonly period: Period,
  pub readonly interruptions: List<Interruption>,
  pub readonly warnings: List<Text>,
}
  claim @network.customers > 0

  // Each interruption has its section's own feeder and customers, and counts by the user's choices.
  claim every each in @interruptions {
    @network.nodes.get(each.outage.node)?.kind == :section(each.feeder, each.customers)
      and each.customers > 0
      and counting.counts(each.outage, @period, @choices.shortest)
  }

pub fn Study.new(network_files: [File], log_files: [File], take choices: Choices) -> Study {
  network = network_file.read(network_files)
  events = event_log.read(log_files, network, choices.local_zone)
  period = Period.choose(choices.from, choices.to, events)
  trace = outages.trace(network, events)
  interruptions = counting.interruptions(network, trace, period, choices.shortest)
  warnings = fed_faults.warnings(network, events, period, choices.shortest)
  Study { choices, network, period, interruptions, warnings }
}
