// What can be written in a cause, and what it's read as. The last byte of à is a no-break space's.
table Piece | written: Str | read: Str {
  letter    | "a"          | "a"
  capital   | "A"          | "a"
  accented  | "à"          | "à"
  space     | " "          | " "
  no_break  | "\u{a0}"     | " "
  tab       | "\t"         | "\t"
  narrow    | "\u{202f}"   | "\u{202f}"
  no_width  | "\u{200b}"   | "\u{200b}"
}

fn Piece.is_trimmed(self) -> Bool { self is :space | :no_break | :tab }

test "a cause is known by how it reads, wherever its spaces are and whichever kind" (
  pieces: List<Piece>,
) {
  var causes = Causes.new()
  written = pieces.map(piece => piece.written).join("")
  first = pieces.find_where(piece => not piece.is_trimmed()) else {
    expect causes.add(written) is none
    return
  }

  last = pieces.find_last_where(piece => not piece.is_trimmed()) else panic("there's a first")
  name = pieces[first..last + 1].map(piece => piece.read).join("")
  expect causes.add_all([written, name]) == [1, 1]
  expect causes.names == ["unknown", name]
}
