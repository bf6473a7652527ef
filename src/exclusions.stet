// Adds up what the excluded causes take out. Like other outages that don't count, theirs aren't
// stored.
import ./causes { Cause, Causes }
import ./indices { Totals }
import ./network { Network }
import ./outages { Outage }

// `totals` has each excluded cause, even if it has taken nothing out.
pub data Exclusions { totals: Map<Cause, Totals> }

pub fn Exclusions.new(excluded: [Cause]) -> Exclusions {
  var totals = Map<Cause, Totals>()
  for cause in excluded { totals[cause] = Totals {} }
  Exclusions { totals }
}

// Takes out those of the outages whose causes are excluded, and returns the rest.
pub fn Exclusions.take_out(edit self, outages: [Outage], network: Network) -> List<Outage> {
  var left = List<Outage>()
  for outage in outages {
    if edit @totals.get(outage.cause) is some(totals) {
      totals.add(outage, network.nodes[outage.node].customers())
    } else {
      left.push(outage)
    }
  }

  left
}

// Returns each excluded cause's name and what it took out, in order of name.
pub fn Exclusions.by_name(self, causes: Causes) -> List<(Text, Totals)> {
  @totals.map((cause, totals) => (causes.names[cause], totals)).sorted_by(each => each.0[..])
}

pub fn Exclusions.warnings(self, causes: Causes) -> List<Text> {
  @by_name(causes)
    .filter(((_, totals)) => totals.customer_interruptions == 0)
    .map(((name, _)) => "excluding \"{name}\" took nothing out, so it may be mistyped")
}
