import ./outages { Outage }
import ./samples { date, sample_interruptions, staged_restoration }

test "the indices of a staged restoration" {
  totals = by_day(sample_interruptions(staged_restoration))[date("2026-03-01")]

  // 100 customers for 30 minutes, 200 for 180 and 300 for 60.
  expect totals.customer_interruptions == 600 and totals.customer_minutes() == 57_000
  expect totals.saifi(1000) == 0.6 and totals.saidi(1000) == 57 and totals.caidi() == 95
}

test "with no interruptions, SAIFI and SAIDI are zero, and there's no CAIDI" {
  expect Totals {}.saifi(10) == 0 and Totals {}.saidi(10) == 0 and Totals {}.caidi() is none
}

test "an outage that crosses midnight belongs wholly to the day that it began" {
  days = by_day(sample_interruptions("""
    time,action,name
    2026-03-01 23:50,open,S2
    2026-03-02 00:00,open,CB2
    2026-03-02 00:10,close,CB2
    2026-03-02 01:30,close,S2
    """))

  expect days.map((day, totals) => "{day} {totals.customer_minutes()}").sorted()
    == ["2026-03-01 30000", "2026-03-02 4000"]
}

test "the most customers can be out for the longest time" {
  (first, last) = (date("0000-01-01"), date("9999-12-31"))
  outage = Outage {
    node: 0,
    day: first,
    start: first.start_of_day(),
    end: last.start_of_day(),
    cause: 0,
  }

  totals = by_day([Interruption { outage, feeder: 0, customers: 1 << 56 }])[first]
  expect totals.saidi(1 << 56) == 3_652_424 * 24 * 60
}
