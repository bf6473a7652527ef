import ./input { Problem }
import ./samples { sample_history, warnings_from }

test "a history that's malformed, or has a day twice, is refused" {
  cell = each("", "-0.1", "nan", "inf", "1e999", "n/a")
  expect sample_history("2025-01-01,{cell}") fails Problem {
    message: "past.csv:2: \"{cell}\" isn't a SAIDI, which is a number of minutes from 0 up",
  }

  expect sample_history("2025-02-29,1") fails Problem {
    message: `past.csv:2: "2025-02-29" isn't a date such as 2026-03-01`,
  }

  expect sample_history("2025-01-01,1\n2025-01-01,1") fails Problem {
    message: "past.csv:3: the history already has 2025-01-01",
  }
}

// Reads these rows as the files 1.csv, 2.csv and so on.
fn histories(texts: [Str], warn: fn([Warning]) = ignore) -> Map<Date, F64> {
  files = List.filled_by(texts.size, at => {
    File { name: "{at + 1}.csv", text: "date,saidi\n{texts[at]}" }
  })

  read(files, warn)
}

test "a day that an earlier history has is used once, however its SAIDI is written" {
  texts = [
    "2025-01-01,12\n2025-01-02,0",
    "2025-01-03,7",
    "2025-01-02,-0.0\n2025-01-04,1\n2025-01-01,1.20e1",
    "2025-01-04,1",
  ]

  expect histories(texts)
    == sample_history("2025-01-01,12\n2025-01-02,0\n2025-01-03,7\n2025-01-04,1")
  expect warnings_from(warn => histories(texts, warn)) == [
    "3.csv: skipped 2 rows that repeat an earlier history, so check that it's the right file",
    "4.csv: skipped 1 row that repeats an earlier history, so check that it's the right file",
  ]
}

test "histories that disagree about a day are refused, in either order" {
  other = each("0", "13", "12.000000000000002")
  expect histories(["2025-01-01,12", "2025-01-02,5\n2025-01-01,{other}"]) fails Problem {
    message: "2.csv:3: the SAIDI for 2025-01-01 is {other} here, but 12 at 1.csv:2",
  }

  expect histories(["2025-01-01,{other}", "", "2025-01-01,12"]) fails Problem {
    message: "3.csv:2: the SAIDI for 2025-01-01 is 12 here, but {other} at 1.csv:2",
  }
}

test "a repeat is still refused if it's malformed, or is in its own file twice" {
  expect histories(["2025-01-01,1", "2025-01-01,n/a"]) fails Problem {
    message: `2.csv:2: "n/a" isn't a SAIDI, which is a number of minutes from 0 up`,
  }

  expect histories(["2025-01-01,1", "2025-01-01,1\n2025-01-01,1"]) fails Problem {
    message: "2.csv:3: the history already has 2025-01-01",
  }
}
