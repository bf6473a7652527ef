// Warns of outages of more than 14 days, which could be right, but are likelier to have a mistyped
// date. One warning stands for them all, since a single date can affect thousands of sections.
import zone { Zone }
import ./counting { Period }
import ./event_log { time_text }
import ./network { Network }
import ./outages { Outage }
import ./warning { Warning }

pub const long_days = 14

// Whether the outage needs a warning. It needn't count, since a mistyped start can be what moved it
// out of the period.
pub fn is_very_long(outage: Outage, network: Network, period: Period, clock: Zone) -> Bool {
  claim result
    == (network.nodes.get(outage.node)?.kind is some(:section(_, customers))
      and customers > 0
      and outage.end.micros() - outage.start.micros() > 20_160 * 60_000_000
      and outage.day <= period.last
      and clock.to_local(outage.end).date >= period.first)

  outage.length() > long_days * 24h
    and network.nodes[outage.node].customers() > 0
    and outage.day <= period.last
    and clock.to_local(outage.end).date >= period.first
}

// How many very long outages there are, and the longest. Of equally long ones that's the earliest,
// and then the first in the network's files.
pub type LongOutages { pub readonly found: ProofOnly<List<Outage>>, count: Size, longest: Outage? }
  claim @count == @found.size
  claim match @longest {
    none => @found.size == 0
    some(longest) => @found.has(longest)
      and every other in @found { is_longer_or_first(longest, other) }
  }

spec fn is_longer_or_first(first: Outage, second: Outage) -> Bool {
  lead = (first.end.micros() - first.start.micros()) - (second.end.micros() - second.start.micros())
  lead > 0
    or (lead == 0 and first.start < second.start)
    or (lead == 0 and first.start == second.start and first.node <= second.node)
}

pub fn LongOutages.new() -> LongOutages {
  LongOutages { found: proof_only([]), count: 0, longest: none }
}

// Takes note of those of the outages that are very long.
pub fn LongOutages.look_at(
  edit self,
  outages: [Outage],
  network: Network,
  period: Period,
  clock: Zone,
) {
  claim @found == old @found + outages.filter(each => is_very_long(each, network, period, clock))

  for outage in outages {
    if is_very_long(outage, network, period, clock) { @add(outage) }
  }
}

fn LongOutages.add(edit self, outage: Outage) {
  @found = proof_only(@found + [outage])
  @count += 1
  if @longest is some(longest) and longest_first(longest) <= longest_first(outage) { return }
  @longest = outage
}

fn longest_first(outage: Outage) -> (Duration, Moment, Size) {
  (-outage.length(), outage.start, outage.node)
}

pub fn LongOutages.warnings(self, network: Network, local_zone: Zone?) -> List<Warning> {
  longest = @longest else return []
  (start, end) = (time_text(longest.start, local_zone), time_text(longest.end, local_zone))
  [:long_outages(@count, start, end, network.nodes[longest.node].name)]
}
