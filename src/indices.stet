// Adds up interruptions, and turns the totals into the IEEE 1366 indices.
import time { Date }
import ./counting { Interruption }
import ./outages { Outage }

part proofs/indices

// The totals are exact, and only the indices are rounded. They can't overflow, since one customer's
// outages never overlap: under 2^56 customers, each out for under 2^60 microseconds.
pub data Totals { customer_interruptions: i128 = 0, customer_micros: i128 = 0 }

pub spec fn exact_micros(each: Interruption) -> Int {
  each.customers * (each.outage.end.micros() - each.outage.start.micros())
}

spec fn Totals.is_sum_of(self, interruptions: [Interruption]) -> Bool {
  @customer_interruptions == interruptions.sum(each => each.customers)
    and @customer_micros == interruptions.sum(exact_micros)
}

pub fn Totals.add(edit self, outage: Outage, customers: Size) {
  @customer_interruptions += customers
  @customer_micros += i128(customers) * outage.length().micros()
}

// Whether `figure` is `total / count / unit`, to within a few roundings. The ranges have room for
// any i128 that isn't negative.
spec fn is_ratio(figure: F64, total: F64, count: F64, unit: F64) -> Bool {
  if not (0 <= total <= 1e39 and 1 <= count <= 1e39) { return true }
  (figure * count * unit - total).abs() <= (total + 1) * 1e-14
}

pub fn Totals.customer_minutes(self) -> F64 { F64(@customer_micros) / 60_000_000 }

// Customer interruptions per customer served.
pub fn Totals.saifi(self, served: Size) -> F64 {
  require served > 0
  claim is_ratio(result, F64(@customer_interruptions), F64(served), 1)

  proof rounding_is_small(F64(@customer_interruptions), F64(served))
  F64(@customer_interruptions) / F64(served)
}

// Interrupted minutes per customer served.
pub fn Totals.saidi(self, served: Size) -> F64 {
  require served > 0
  claim is_ratio(result, F64(@customer_micros), F64(served), 60e6)

  proof rounding_is_small(F64(@customer_micros), F64(served))
  @customer_minutes() / F64(served)
}

// Minutes per interruption, which is none if there were no interruptions.
pub fn Totals.caidi(self) -> F64? {
  claim (result is none) == (@customer_interruptions == 0)
  claim if result is some(minutes) {
    is_ratio(minutes, F64(@customer_micros), F64(@customer_interruptions), 60e6)
  }

  if @customer_interruptions == 0 { return none }
  proof rounding_is_small(F64(@customer_micros), F64(@customer_interruptions))
  @customer_minutes() / F64(@customer_interruptions)
}

// A day has the whole of each outage that began on it, and nothing of any other.
pub spec fn are_daily_totals(days: Map<Date, Totals>, interruptions: [Interruption]) -> Bool {
  every day: Date {
    (days.get(day) else Totals {}).is_sum_of(interruptions.filter(each => each.outage.day == day))
  }
}

// Returns the totals of each day on which an interruption began.
pub fn by_day(interruptions: [Interruption]) -> Map<Date, Totals> {
  claim are_daily_totals(result, interruptions)

  var days = Map<Date, Totals>()
  for done, interruption in interruptions {
    invariant are_daily_totals(days, interruptions[..done])

    spec before = days
    days.get_or_insert(interruption.outage.day, Totals {})
      .add(interruption.outage, interruption.customers)
    proof one_more(before, days, interruptions[..done], interruption)
  }

  days
}

pub data Comparison { with_major_days: Totals = Totals {}, without_major_days: Totals = Totals {} }

pub spec fn Comparison.is_of(self, interruptions: [Interruption], major_days: Set<Date>) -> Bool {
  @with_major_days.is_sum_of(interruptions)
    and @without_major_days.is_sum_of(
      interruptions.filter(each => not major_days.has(each.outage.day))
    )
}

pub spec fn Comparison.is_total_of(self, parts: [Comparison]) -> Bool {
  @with_major_days.customer_interruptions
      == parts.sum(part => part.with_major_days.customer_interruptions)
    and @with_major_days.customer_micros == parts.sum(part => part.with_major_days.customer_micros)
    and @without_major_days.customer_interruptions
      == parts.sum(part => part.without_major_days.customer_interruptions)
    and @without_major_days.customer_micros
      == parts.sum(part => part.without_major_days.customer_micros)
}

fn Comparison.add(edit self, interruption: Interruption, major_days: Set<Date>) {
  @with_major_days.add(interruption.outage, interruption.customers)
  if not major_days.has(interruption.outage.day) {
    @without_major_days.add(interruption.outage, interruption.customers)
  }
}

pub fn compare(interruptions: [Interruption], major_days: Set<Date>) -> Comparison {
  claim result.is_of(interruptions, major_days)

  // Setting days aside never adds an interruption.
  claim result.without_major_days.customer_interruptions
    <= result.with_major_days.customer_interruptions

  var comparison = Comparison {}
  for done, interruption in interruptions {
    spec before = comparison
    comparison.add(interruption, major_days)
    proof compare_one_more(before, comparison, interruptions[..done], interruption, major_days)
  }

  comparison
}

pub type Grouping = feeder | cause

// Customers stay with their own feeder while another supplies them.
fn Grouping.group_of(self, interruption: Interruption) -> Size {
  // The totals' claims use this too, so they'd share a mistake in it.
  claim self != :feeder or result == interruption.feeder
  claim self != :cause or result == interruption.outage.cause

  match self {
    :feeder => interruption.feeder
    :cause => interruption.outage.cause
  }
}

pub spec fn are_group_totals(
  groups: [Comparison],
  grouping: Grouping,
  interruptions: [Interruption],
  major_days: Set<Date>,
) -> Bool {
  every at, group in groups {
    group.is_of(interruptions.filter(each => grouping.group_of(each) == at), major_days)
  }
}

// Returns each feeder's or each cause's totals, by its position.
pub fn by_group(
  interruptions: [Interruption],
  grouping: Grouping,
  group_count: Size,
  major_days: Set<Date>,
) -> List<Comparison> {
  claim result.size == group_count
  claim are_group_totals(result, grouping, interruptions, major_days)
  claim add_up(result, interruptions, major_days)

  var groups = List.filled(group_count, Comparison {})
  for done, interruption in interruptions {
    spec before = groups
    groups[grouping.group_of(interruption)].add(interruption, major_days)
    proof groups_one_more(before, groups, grouping, interruptions[..done], interruption, major_days)
  }

  groups
}
