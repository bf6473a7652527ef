// Adds up interruptions, and turns the totals into the IEEE 1366 indices.
import time { Date }
import ./counting { Interruption }

// The totals are exact, and only the indices are rounded. They can't overflow, since one customer's
// outages never overlap: under 2^56 customers, each out for under 2^60 microseconds.
pub data Totals { customer_interruptions: i128 = 0, customer_micros: i128 = 0 }

fn Totals.add(edit self, interruption: Interruption) {
  @customer_interruptions += interruption.customers
  @customer_micros += i128(interruption.customers) * interruption.outage.length().micros()
}

pub fn Totals.customer_minutes(self) -> F64 { F64(@customer_micros) / 60_000_000 }

// Customer interruptions per customer served.
pub fn Totals.saifi(self, served: Size) -> F64 {
  require served > 0

  F64(@customer_interruptions) / F64(served)
}

// Interrupted minutes per customer served.
pub fn Totals.saidi(self, served: Size) -> F64 {
  require served > 0

  @customer_minutes() / F64(served)
}

// Minutes per interruption, which is none if there were no interruptions.
pub fn Totals.caidi(self) -> F64? {
  if @customer_interruptions == 0 { return none }
  @customer_minutes() / F64(@customer_interruptions)
}

// Returns the totals of each day on which an interruption began.
pub fn by_day(interruptions: [Interruption]) -> Map<Date, Totals> {
  var days = Map<Date, Totals>()
  for interruption in interruptions {
    days.get_or_insert(interruption.outage.day, Totals {}).add(interruption)
  }

  days
}

pub data Comparison { with_major_days: Totals = Totals {}, without_major_days: Totals = Totals {} }

pub fn compare(interruptions: [Interruption], major_days: Set<Date>) -> Comparison {
  var comparison = Comparison {}
  for interruption in interruptions {
    comparison.with_major_days.add(interruption)
    if not major_days.has(interruption.outage.day) {
      comparison.without_major_days.add(interruption)
    }
  }

  comparison
}
