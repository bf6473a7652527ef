fn rows(text: Str) -> List<Text> {
  var found = List<Text>()
  File { name: "f.csv", text }.each_row(["a", "b"], (place, cells) => {
    found.push("{place} {cells.join("|")}")
  })

  found
}

test "columns are found by name, and others are ignored" {
  expect rows("note, B ,a\nhello, 2 ,1\n") == ["f.csv:2 1|2"]
}

test "a spreadsheet's byte-order mark, line endings, quotes and blank rows are read" {
  expect rows("\u{feff}a,b\r\n,\r\n\r\n\"1,5\",2\r\n") == ["f.csv:4 1,5|2"]
}

test "a damaged file is refused with its line" {
  expect rows("") fails Problem { message: `f.csv:1: the header has no column "a"` }
  expect rows("a,c\n") fails Problem { message: `f.csv:1: the header has no column "b"` }
  expect rows("a,b\n1,2\n3\n") fails Problem {
    message: "f.csv:3: a row has a different number of cells than the header",
  }
}
