part of outages

proof fn contradiction_joins(network: Network, events: [Event], done: Int, next: Int) {
  require 0 <= done <= next <= events.size
  claim has_contradiction(network, [], events[..next])
    == (has_contradiction(network, [], events[..done])
      or has_contradiction(network, changes_of(events[..done]), events[done..next]))
  claim if has_contradiction(network, [], events[..next]) { has_contradiction(network, [], events) }
}
