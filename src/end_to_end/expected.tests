// The line that the tests expect on standard error for each kind of warning.

pub fn line_breaks(count: Int, first: Str) -> Text {
  (rows, which) = if count == 1 { ("row has", "it") } else { ("rows have", "the first") }
  "reliability: warning: {first}: {count} {rows} a line break inside a cell, so a stray quote may "
    + "be hiding other rows: {which} begins here\n"
}

pub fn skipped(name: Str, rows: Str, kind: Str = "log") -> Text {
  "reliability: warning: {name}: skipped {rows} an earlier {kind}, so check that it's the right file\n"
}

pub fn fed_fault(line: Int, when: Str = "") -> Text {
  "reliability: warning: log.csv:{line}: the fault on \"C\" stays joined to live line by \"S2\"{when}, "
    + "so a trip may be missing from the log\n"
}

pub fn closed_tie(line: Int) -> Text {
  "reliability: warning: log.csv:{line}: the tie \"T\" is still closed where the log ends, so the "
    + "row that opened it may be missing\n"
}

pub fn long_outages(count: Int, start: Str, end: Str, section: Str) -> Text {
  (last, which) = if count == 1 { ("outage lasts", "it") } else { ("outages last", "the longest") }
  "reliability: warning: {count} {last} more than 14 days, so a date may be mistyped: {which} is "
    + "from {start} to {end}, on \"{section}\"\n"
}

pub fn empty_months(count: Int, first: Str) -> Text {
  (months, which) = if count == 1 { ("month", "it") } else { ("months", "the first") }
  "reliability: warning: nothing is logged in {count} whole {months} of the period, so a log may be "
    + "missing: {which} is {first}\n"
}

pub fn took_nothing(cause: Str) -> Text {
  "reliability: warning: excluding \"{cause}\" took nothing out, so it may be mistyped\n"
}
