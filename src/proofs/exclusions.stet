part of exclusions

// Adding an outage to its own cause, if that's excluded, keeps every total right.
proof fn one_more(before: Exclusions, after: Exclusions, next: Outage, network: Network) {
  require before.has_shares(network), before.adds_up(network)
  require after.offered == before.offered + [next]
  require every cause: Cause { after.totals.has(cause) == before.totals.has(cause) }
  require every cause: Cause {
    cause == next.cause or after.totals.get(cause) == before.totals.get(cause)
  }

  require if before.totals.get(next.cause) is some(was) {
    after.totals.get(next.cause) is some(now)
      and now.customer_interruptions == was.customer_interruptions + customers_out(next, network)
      and now.customer_micros == was.customer_micros + micros_out(next, network)
      and after.customer_interruptions()
        == before.customer_interruptions() + customers_out(next, network)
      and after.customer_micros() == before.customer_micros() + micros_out(next, network)
  } else {
    identical(after.totals, before.totals)
  }

  claim after.left()
    == if before.totals.has(next.cause) { before.left() } else { before.left() + [next] }
  claim after.has_shares(network)
  claim after.adds_up(network)

  filter_same(
    before.offered,
    outage => not before.totals.has(outage.cause),
    outage => not after.totals.has(outage.cause),
  )
}
