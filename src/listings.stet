// The CSV that shows what's behind the indices.
import csv
import ./event_log
import ./indices { Totals }
import ./study { Study }

// Lists the interruptions by when they began, and then in the order of the network's files.
pub fn outages(study: Study) -> Text {
  var out = csv.Writer.for_people(',', line_ending: :lf)
  var header: List<Text> = ["section", "feeder", "customers", "start", "end", "minutes"]
  if study.choices.is_by_cause { header.push("cause") }
  out.write_row(header)

  for interruption in study.interruptions.sorted_by(each => (each.outage.start, each.outage.node)) {
    outage = interruption.outage
    var row: List<Text> = [
      study.network.nodes[outage.node].name,
      study.network.feeders[interruption.feeder].name,
      "{interruption.customers}",
      event_log.time_text(outage.start, study.choices.local_zone),
      event_log.time_text(outage.end, study.choices.local_zone),
      (outage.length().float_seconds() / 60).to_fixed(3),
    ]

    if study.choices.is_by_cause { row.push(study.causes.names[outage.cause]) }
    out.write_row(row)
  }

  out.take_text()
}

// Lists every day of the period. This is the history for a later period, so SAIDI isn't rounded:
// the logarithm of a quiet day would change, or the day would turn into a zero and be left out.
pub fn daily(study: Study) -> Text {
  days = indices.by_day(study.interruptions)
  var out = csv.Writer.for_people(',', line_ending: :lf)
  out.write_row(["date", "saidi", "customer_interruptions", "customer_minutes"])
  for day in study.period.first.through(study.period.last) {
    totals = days.get(day) else Totals {}
    out.write_row([
      "{day}",
      "{totals.saidi(study.network.customers)}",
      "{totals.customer_interruptions}",
      totals.customer_minutes().to_fixed(3),
    ])
  }

  out.take_text()
}
