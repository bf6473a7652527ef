part of indices

// Adding an interruption to its own day keeps every day's totals right.
proof fn one_more(
  before: Map<Date, Totals>,
  after: Map<Date, Totals>,
  done: [Interruption],
  next: Interruption,
) {
  require are_daily_totals(before, done)
  require every day: Date { day == next.outage.day or after.get(day) == before.get(day) }
  require after.get(next.outage.day) is some(now)
    and is_one_more(now, before.get(next.outage.day) else Totals {}, next)
  claim are_daily_totals(after, done + [next])

  prove every day: Date {
    (after.get(day) else Totals {}).is_sum_of(
      (done + [next]).filter(each => each.outage.day == day)
    )
  }
}

spec fn is_one_more(now: Totals, was: Totals, next: Interruption) -> Bool {
  now.customer_interruptions == was.customer_interruptions + next.customers
    and now.customer_micros == was.customer_micros + exact_micros(next)
}

proof fn rounding_is_small(total: F64, count: F64) {
  claim is_ratio(total / count, total, count, 1)
  claim is_ratio(total / 60e6 / count, total, count, 60e6)
}
