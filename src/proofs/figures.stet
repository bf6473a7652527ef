part of figures

proof fn unserved_feeders_have_none(study: Study) {
  claim every each in study.interruptions {
    each.feeder < study.network.feeders.size and study.network.feeders[each.feeder].customers > 0
  }
}

// Interruptions add up to the same as their outages do.
proof fn same_sums(interruptions: [Interruption], network: Network) {
  require every each in interruptions {
    network.nodes.get(each.outage.node)?.kind == :section(each.feeder, each.customers)
  }

  claim interruptions.sum(each => each.customers)
    == interruptions_in(interruptions.map(each => each.outage), network)
  claim interruptions.sum(indices.exact_micros)
    == micros_in(interruptions.map(each => each.outage), network)

  if interruptions.size > 0 { same_sums(interruptions[..interruptions.size - 1], network) }
}
