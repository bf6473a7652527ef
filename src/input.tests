fn rows(text: Str) -> List<Text> {
  var found = List<Text>()
  _ = File { name: "f.csv", text }.each_row(["a", "b"], (place, cells) => {
    found.push("{place} {cells.join("|")}")
  })

  found
}

test "columns are found by name, and others are ignored" {
  expect rows("note, B ,a\nhello, 2 ,1\n") == ["f.csv:2 1|2"]
}

test "a spreadsheet's byte-order mark, line endings, quotes and blank rows are read" {
  expect rows("\u{feff}a,b\r\n,\r\n\r\n\"1,5\",2\r\n") == ["f.csv:4 1,5|2"]
}

test "a damaged file is refused with its line" {
  expect rows("") fails Problem { message: `f.csv:1: the header has no column "a"` }
  expect rows("a,c\n") fails Problem { message: `f.csv:1: the header has no column "b"` }
  expect rows("a,b\n1,2\n3\n") fails Problem {
    message: "f.csv:3: a row has a different number of cells than the header",
  }
}

test "other columns are ignored even if they share a name" {
  expect rows("a,note,b,Note\n1,x,2,y\n") == ["f.csv:2 1|2"]
}

test "a blank row is skipped above the header too, and whatever its length" {
  expect rows(each(",\na,b\n1,2\n", "a,b\n  \n1,2\n")) == ["f.csv:3 1|2"]
}

test "a mistake in the header has the header's own line" {
  expect rows("\n\na,c\n") fails Problem { message: `f.csv:3: the header has no column "b"` }
}

table Heading | text: Str {
  a           | "a"
  upper_a     | " A"
  b           | "b"
  note        | "note"
  upper_note  | "NOTE "
  empty       | ""
  space       | " "
}

table BlankRow | text: Str {
  empty        | ""
  spaces       | " \t"
  comma        | ","
  commas       | ", ,,"
}

type Headings = List<Heading> where it.size <= 6

test "a file is read if it has each column once, whatever else it has" (
  others: Headings,
  above: List<BlankRow>,
  below: List<BlankRow>,
) {
  headings = [Heading.b] + others
  header = headings.map(heading => heading.text).join(",")
  row = headings.map(heading => heading.name.trim_prefix("upper_")).join(",")
  text = above.map(blank => "{blank.text}\n").join("")
    + "{header}\n"
    + below.map(blank => "{blank.text}\n").join("")
    + row

  if headings.count(each => each is :a | :upper_a) == 1 and not others.has(:b) {
    expect rows(text) == ["f.csv:{above.size + below.size + 2} a|b"]

    // A stray comma may have moved the cells to other columns.
    expect rows("{text},x") fails Problem { .. }
  } else {
    found = rows(text) catch problem { [problem.message] }
    expect found[0].starts_with("f.csv:{above.size + 1}: ")
  }
}
