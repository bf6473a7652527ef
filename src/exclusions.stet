// Adds up what the excluded causes take out. Like other outages that don't count, theirs aren't
// stored.
import ./causes { Cause, Causes }
import ./indices { Totals }
import ./network { Network }
import ./outages { Outage }
import ./warning { Warning }

part proofs/exclusions

pub type Exclusions {
  pub readonly offered: ProofOnly<List<Outage>>,  // All that would count with nothing excluded.
  // Each excluded cause, even if it has taken nothing out.
  pub readonly totals: Map<Cause, Totals>,
}

pub spec fn customers_out(outage: Outage, network: Network) -> Int {
  if network.nodes.get(outage.node)?.kind is some(:section(_, customers)) { customers } else { 0 }
}

pub spec fn interruptions_in(outages: [Outage], network: Network) -> Int {
  outages.sum(outage => customers_out(outage, network))
}

pub spec fn micros_out(outage: Outage, network: Network) -> Int {
  customers_out(outage, network) * (outage.end.micros() - outage.start.micros())
}

pub spec fn micros_in(outages: [Outage], network: Network) -> Int {
  outages.sum(outage => micros_out(outage, network))
}

pub spec fn Exclusions.customer_interruptions(self) -> Int {
  @totals.values().sum(totals => totals.customer_interruptions)
}

pub spec fn Exclusions.customer_micros(self) -> Int {
  @totals.values().sum(totals => totals.customer_micros)
}

pub spec fn Exclusions.left(self) -> [Outage] {
  @offered.filter(outage => not @totals.has(outage.cause))
}

spec fn is_share(totals: Totals, cause: Int, outages: [Outage], network: Network) -> Bool {
  own = outages.filter(outage => outage.cause == cause)
  totals.customer_interruptions == interruptions_in(own, network)
    and totals.customer_micros == micros_in(own, network)
}

// Each excluded cause has taken out all of its own outages, and no others.
pub spec fn Exclusions.has_shares(self, network: Network) -> Bool {
  every cause: Cause {
    if @totals.get(cause) is some(totals) { is_share(totals, cause, @offered, network) }
  }
}

// What's excluded and what's left add up to all that was offered.
pub spec fn Exclusions.adds_up(self, network: Network) -> Bool {
  @customer_interruptions() + interruptions_in(@left(), network)
      == interruptions_in(@offered, network)
    and @customer_micros() + micros_in(@left(), network) == micros_in(@offered, network)
}

pub spec fn Exclusions.is_right(self, network: Network) -> Bool {
  @has_shares(network) and @adds_up(network)
}

pub fn Exclusions.new(excluded: [Cause]) -> Exclusions {
  claim result.offered.size == 0
  claim every cause: Cause {
    result.totals.get(cause) == if excluded.has(cause) { some(Totals {}) } else { none }
  }

  claim result.customer_interruptions() == 0 and result.customer_micros() == 0

  var totals = Map<Cause, Totals>()
  for cause in excluded { totals[cause] = Totals {} }
  Exclusions { offered: proof_only([]), totals }
}

// Takes out those of the outages whose causes are excluded, and returns the rest.
pub fn Exclusions.take_out(edit self, outages: [Outage], network: Network) -> List<Outage> {
  claim if (old self).is_right(network) { @is_right(network) }
  claim @offered == old @offered + outages
  claim every cause: Cause { @totals.has(cause) == (old @totals).has(cause) }
  claim @left() == (old self).left() + result

  var left = List<Outage>()
  for done, outage in outages {
    invariant if (old self).is_right(network) { @is_right(network) }
    invariant @offered == old @offered + outages[..done]
    invariant every cause: Cause { @totals.has(cause) == (old @totals).has(cause) }
    invariant @left() == (old self).left() + left

    spec before = self
    @offered = proof_only(@offered + [outage])
    if edit @totals.get(outage.cause) is some(totals) {
      customers = network.nodes[outage.node].customers()
      prove customers * outage.length().micros() == micros_out(outage, network)
      totals.add(outage, customers)
    } else {
      left.push(outage)
    }

    prove if before.is_right(network) { @is_right(network) } by {
      one_more(before, self, outage, network)
    }
  }

  left
}

// Returns each excluded cause's name and what it took out, in order of name.
pub fn Exclusions.by_name(self, causes: Causes) -> List<(Text, Totals)> {
  @totals.map((cause, totals) => (causes.names[cause], totals)).sorted_by(each => each.0[..])
}

pub fn Exclusions.warnings(self, causes: Causes) -> List<Warning> {
  @by_name(causes)
    .filter(((_, totals)) => totals.customer_interruptions == 0)
    .map(((name, _)) => Warning.unused_exclusion(name))
}
