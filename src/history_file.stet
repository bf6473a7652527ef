// Reads the histories, which give past days' SAIDI, and joins those that overlap.
import time { Date }
import ./input { File, Place }
import ./warning { Warning, ignore }

// A row of a history, without its date.
data PastDay { saidi: F64, place: Place } where saidi >= 0

// Returns each day's SAIDI.
pub fn read(files: [File], warn: fn([Warning]) = ignore) -> Map<Date, F64> {
  var days = Map<Date, PastDay>(), warnings = List<Warning>()
  for file in files {
    var history = Map<Date, PastDay>()
    warnings += file.each_row(["date", "saidi"], (place, cells) => {
      add_row(edit history, place, cells)
    })

    count = add_history(edit days, history)
    if count > 0 { warnings.push(:repeats(count, file.name, :history)) }
  }

  warn(warnings)
  Map.of(days.entry_list(), entry => (entry.key, entry.value.saidi))
}

fn add_row(edit history: Map<Date, PastDay>, place: Place, cells: [Str]) {
  day = Date.parse(cells[0])
    else fail place.problem("\"{cells[0]}\" isn't a date such as 2026-03-01")
  if history.has(day) { fail place.problem("the history already has {day}") }
  history[day] = PastDay { saidi: read_saidi(place, cells[1]), place }
}

fn read_saidi(place: Place, cell: Str) -> F64 {
  if cell.to_float() is some(saidi) and 0 <= saidi <= F64.max_value() { return saidi }
  fail place.problem("\"{cell}\" isn't a SAIDI, which is a number of minutes from 0 up")
}

// Adds one history's days to those of the `earlier` ones, and returns how many were repeats.
fn add_history(edit earlier: Map<Date, PastDay>, history: Map<Date, PastDay>) -> Size {
  // Each day of either is there once, as the earlier one has it.
  claim if succeeds {
    every day: Date {
      identical(earlier.get(day), (old earlier).get(day) else history.get(day))
    }
  }

  claim if succeeds {
    result == history.keys().count(day => (old earlier).has(day))
  }

  claim fails == any day, row in history {
    (old earlier).get(day) is some(first) and first.saidi != row.saidi
  }

  // No history's SAIDI is overruled, so it can't matter which came first.
  claim if succeeds {
    every day, row in history { earlier.get(day) is some(kept) and kept.saidi == row.saidi }
  }

  var count = 0
  for day, row in history {
    first = earlier.get(day) else {
      earlier[day] = row
      continue
    }

    // Skipping this would let the order of the files choose the threshold.
    if row.saidi != first.saidi {
      fail row.place.problem(
        "the SAIDI for {day} is {row.saidi} here, but {first.saidi} at {first.place}"
      )
    }

    count += 1
  }

  count
}
