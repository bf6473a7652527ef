// The report for people: the indices with and without major event days.
import time { Date }
import unicode { Align }
import ./causes { Cause }
import ./figures { Figures }
import ./indices { Comparison, Totals }
import ./major_days { Threshold }
import ./study { Study }

pub fn text(study: Study, threshold: Threshold) -> Text {
  served = study.network.customers
  figures = Figures(study, threshold)
  excluded = study.exclusions.by_name(study.causes)
  var parts: List<Text> = [
    heading(study, threshold, excluded.map(((name, _)) => name)),
    system_table(figures.system, served),
    major_days_table(figures.major_days, figures.days, served),
    feeder_table(study, figures.feeders),
  ]

  if study.choices.is_by_cause { parts.push(cause_table(study, figures.causes)) }
  if not excluded.is_empty() {
    parts.push(totals_table("Excluded causes", served, excluded))
  }

  parts.join("\n")
}

fn heading(study: Study, threshold: Threshold, excluded: [Text]) -> Text {
  zone_note = if study.choices.local_zone?.name() is some(name) { " in {name}" } else { "" }
  formula =
    "exp({threshold.mean.to_fixed(4)} + {threshold.multiple} * {threshold.deviation.to_fixed(4)})"

  var rows: List<List<Text>> = [
    ["Period", "{study.period.first} to {study.period.last}{zone_note}"],
    ["Customers served", study.network.customers.with_commas()],
    ["Shortest outage", time.format_duration(study.choices.shortest)],
  ]

  if not excluded.is_empty() { rows.push(["Excluded causes", excluded.join(", ")]) }
  rows.append([
    ["Major event day", "SAIDI above {threshold.saidi.to_fixed(4)} minutes"],
    ["", "= {formula}, from {threshold.day_count.with_commas()} past days above zero"],
  ])

  unicode.format_table(rows, [])
}

fn system_table(comparison: Comparison, served: Size) -> Text {
  totals_table("Whole system", served, [
    ("With major event days", comparison.with_major_days),
    ("Without major event days", comparison.without_major_days),
  ])
}

fn major_days_table(major: Set<Date>, days: Map<Date, Totals>, served: Size) -> Text {
  if major.is_empty() { return "There were no major event days.\n" }
  totals_table("Major event days", served, major.keys().sorted().map(day => ("{day}", days[day])))
}

fn feeder_table(study: Study, comparisons: [Comparison]) -> Text {
  var rows = List<ComparisonRow>()
  for at, feeder in study.network.feeders {
    if feeder.customers == 0 { continue }
    rows.push(ComparisonRow {
      labels: [feeder.name, feeder.customers.with_commas()],
      comparison: comparisons[at],
      served: feeder.customers,
    })
  }

  comparison_table("By feeder", ["Feeder", "Customers"], rows)
}

// A cause has no customers of its own, so its indices are per customer of the whole system.
fn cause_table(study: Study, comparisons: [Comparison]) -> Text {
  names = study.causes.names
  var causes = List<Cause>.filled_by(names.size, cause => cause)
  causes.retain(cause => comparisons[cause].with_major_days.customer_interruptions > 0)
  causes.sort_by(cause => (-comparisons[cause].with_major_days.customer_micros, names[cause][..]))
  rows = causes.map(cause => ComparisonRow {
    labels: [names[cause]],
    comparison: comparisons[cause],
    served: study.network.customers,
  })

  comparison_table("By cause", ["Cause"], rows)
}

// `labels` are the cells that come before the indices.
data ComparisonRow { labels: List<Text>, comparison: Comparison, served: Size }

fn comparison_table(
  title: Str,
  label_headings: List<Text>,
  take body: List<ComparisonRow>,
) -> Text {
  blanks = List<Text>.filled(label_headings.size, "")
  var rows: List<List<Text>> = [
    blanks + ["With", "With", "With", "Without", "Without", "Without"],
    label_headings + ["SAIFI", "SAIDI", "CAIDI", "SAIFI", "SAIDI", "CAIDI"],
  ]

  for row in take body {
    var cells = take row.labels
    cells.append(index_cells(row.comparison.with_major_days, row.served))
    cells.append(index_cells(row.comparison.without_major_days, row.served))
    rows.push(cells)
  }

  "{title}, with and without major event days\n{number_table(rows)}"
}

fn totals_table(title: Str, served: Size, labeled: [(Text, Totals)]) -> Text {
  var rows: List<List<Text>> = [
    [title, "SAIFI", "SAIDI", "CAIDI", "Customer interruptions", "Customer minutes"],
  ]
  for (label, totals) in labeled {
    var row: List<Text> = [label]
    row.append(index_cells(totals, served))
    row.push("{totals.customer_interruptions}".with_commas())
    row.push(totals.customer_minutes().to_fixed(1).with_commas())
    rows.push(row)
  }

  number_table(rows)
}

fn index_cells(totals: Totals, served: Size) -> List<Text> {
  [
    totals.saifi(served).to_fixed(4),
    totals.saidi(served).to_fixed(4),
    totals.caidi().map(minutes => minutes.to_fixed(2)) else "n/a",
  ]
}

// Lines up a column of labels, and columns of numbers after it.
fn number_table(rows: [List<Text>]) -> Text {
  unicode.format_table(rows, List<Align>.filled_by(rows[0].size, column => if column == 0 {
    :left
  } else {
    :right
  }))
}
