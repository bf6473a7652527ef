part of indices

// Adding an interruption to its own day keeps every day's totals right.
proof fn one_more(
  before: Map<Date, Totals>,
  after: Map<Date, Totals>,
  done: [Interruption],
  next: Interruption,
) {
  require are_daily_totals(before, done)
  require every day: Date { day == next.outage.day or after.get(day) == before.get(day) }
  require after.get(next.outage.day) is some(now)
    and is_one_more(now, before.get(next.outage.day) else Totals {}, next)
  claim are_daily_totals(after, done + [next])

  prove every day: Date {
    (after.get(day) else Totals {}).is_sum_of(
      (done + [next]).filter(each => each.outage.day == day)
    )
  }
}

spec fn is_one_more(now: Totals, was: Totals, next: Interruption) -> Bool {
  now.customer_interruptions == was.customer_interruptions + next.customers
    and now.customer_micros == was.customer_micros + exact_micros(next)
}

proof fn rounding_is_small(total: F64, count: F64) {
  claim is_ratio(total / count, total, count, 1)
  claim is_ratio(total / 60e6 / count, total, count, 60e6)
}

// Between them, the groups have all of these interruptions.
spec fn add_up(groups: [Comparison], interruptions: [Interruption], major_days: Set<Date>) -> Bool {
  normal = interruptions.filter(each => not major_days.has(each.outage.day))
  groups.sum(part => part.with_major_days.customer_interruptions)
      == interruptions.sum(each => each.customers)
    and groups.sum(part => part.with_major_days.customer_micros) == interruptions.sum(exact_micros)
    and groups.sum(part => part.without_major_days.customer_interruptions)
      == normal.sum(each => each.customers)
    and groups.sum(part => part.without_major_days.customer_micros) == normal.sum(exact_micros)
}

spec fn is_added(
  now: Comparison,
  was: Comparison,
  next: Interruption,
  major_days: Set<Date>,
) -> Bool {
  is_one_more(now.with_major_days, was.with_major_days, next)
    and if major_days.has(next.outage.day) {
      now.without_major_days == was.without_major_days
    } else {
      is_one_more(now.without_major_days, was.without_major_days, next)
    }
}

proof fn compare_one_more(
  before: Comparison,
  after: Comparison,
  done: [Interruption],
  next: Interruption,
  major_days: Set<Date>,
) {
  require before.is_of(done, major_days), is_added(after, before, next, major_days)
  claim after.is_of(done + [next], major_days)
}

proof fn groups_one_more(
  before: [Comparison],
  after: [Comparison],
  grouping: Grouping,
  done: [Interruption],
  next: Interruption,
  major_days: Set<Date>,
) {
  require are_group_totals(before, grouping, done, major_days), add_up(before, done, major_days)
  require grouping.group_of(next) < before.size, after.size == before.size
  require identical(
    after,
    before.with_item_at(grouping.group_of(next), after[grouping.group_of(next)]),
  )
  require is_added(
    after[grouping.group_of(next)],
    before[grouping.group_of(next)],
    next,
    major_days,
  )
  claim are_group_totals(after, grouping, done + [next], major_days)
  claim add_up(after, done + [next], major_days)

  prove every at, group in after {
    group.is_of((done + [next]).filter(each => grouping.group_of(each) == at), major_days)
  } by {
    spec own = done.filter(each => grouping.group_of(each) == at)
    prove identical(
      (done + [next]).filter(each => grouping.group_of(each) == at),
      if at == grouping.group_of(next) { own + [next] } else { own },
    )
    if at == grouping.group_of(next) { compare_one_more(before[at], group, own, next, major_days) }
  }
}
