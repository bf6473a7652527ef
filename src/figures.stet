// Works out every total in the report, so that the report only has to divide and print them.
import time { Date }
import ./counting { Interruption }
import ./exclusions { interruptions_in, micros_in }
import ./indices { Comparison, Totals, are_daily_totals, are_group_totals }
import ./major_days { Threshold }
import ./network { Network }
import ./study { Study }

part proofs/figures

// `days` has the days on which an interruption began. `feeders` is in the network's order, and
// `causes` in the study's.
pub data Figures {
  days: Map<Date, Totals>,
  major_days: Set<Date>,
  system: Comparison,
  feeders: List<Comparison>,
  causes: List<Comparison>,
}

pub fn Figures.new(study: Study, threshold: Threshold) -> Figures {
  // A day is major if the whole system's SAIDI for it exceeds the threshold by more than rounding
  // could, and never if it doesn't exceed it.
  claim are_daily_totals(result.days, study.interruptions)
  claim every day in result.major_days {
    result.days.get(day) is some(totals) and totals.saidi(study.network.customers) > threshold.saidi
  }

  claim every day, totals in result.days {
    if totals.saidi(study.network.customers) > threshold.saidi * 1.000_000_000_002 {
      result.major_days.has(day)
    }
  }

  // Those are the days that are set aside, for the system and for each feeder's own customers.
  claim result.system.is_of(study.interruptions, result.major_days)
  claim result.feeders.size == study.network.feeders.size
  claim are_group_totals(result.feeders, :feeder, study.interruptions, result.major_days)

  // The feeders add up to the system, and leaving out those with no customers loses nothing.
  claim result.system.is_total_of(result.feeders)
  claim every at, feeder in study.network.feeders {
    feeder.customers > 0 or result.feeders[at] == Comparison {}
  }

  // So do the causes, and the same days are set aside for each.
  claim result.causes.size == study.causes.names.size
  claim are_group_totals(result.causes, :cause, study.interruptions, result.major_days)
  claim result.system.is_total_of(result.causes)

  // What's excluded and what's left add up to all that would count with nothing excluded.
  claim result.system.with_major_days.customer_interruptions
      + study.exclusions.customer_interruptions()
    == interruptions_in(study.exclusions.offered, study.network)
  claim result.system.with_major_days.customer_micros + study.exclusions.customer_micros()
    == micros_in(study.exclusions.offered, study.network)

  days = indices.by_day(study.interruptions)
  major = threshold.major_days(days, study.network.customers)
  system = indices.compare(study.interruptions, major)
  feeders = indices.by_group(study.interruptions, :feeder, study.network.feeders.size, major)
  causes = indices.by_group(study.interruptions, :cause, study.causes.names.size, major)
  proof unserved_feeders_have_none(study)
  proof same_sums(study.interruptions, study.network)
  Figures { days, major_days: major, system, feeders, causes }
}
