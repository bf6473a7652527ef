// Joins files that overlap, by skipping the rows that repeat an earlier file's.
import time { Date }
import ./input { File, Place }

// `kind` is "log" or "history".
pub fn warning(file: File, count: Size, kind: Str) -> Text {
  rows = if count == 1 { "1 row that repeats" } else { "{count} rows that repeat" }
  "{file.name}: skipped {rows} an earlier {kind}, so check that it's the right file"
}

// A row of a history, without its date.
pub data PastDay { saidi: F64, place: Place }

// Adds one history's days to those of the `earlier` ones, and returns how many were repeats.
pub fn add_history(edit earlier: Map<Date, PastDay>, history: Map<Date, PastDay>) -> Size {
  var count = 0
  for day, row in history {
    first = earlier.get(day) else {
      earlier[day] = row
      continue
    }

    // Skipping this would let the order of the files choose the threshold.
    if row.saidi != first.saidi {
      fail row.place.problem(
        "the SAIDI for {day} is {row.saidi} here, but {first.saidi} at {first.place}"
      )
    }

    count += 1
  }

  count
}
