// Reads the user's CSV files, and says where a mistake in one is.
import csv
import ./warning { Warning }

// A file that has been read, with the name that the user knows it by.
pub data File { name: Text, text: Text }

pub data Place { file: Text, line: Int }

pub Place is Shown {
  fn text(self) -> Text { "{@file}:{@line}" }
}

// A reason why the input can't be turned into indices.
pub data Problem { message: Text }

pub fn Place.problem(self, message: Str) -> Problem { Problem { message: "{self}: {message}" } }

// Passes each row's cells in `columns` to `handle`, in that order and without the spaces around
// them. The file may have its columns in any order and any case, and may have others. The cells in
// `optional` come after those, and are empty if the file has no such column.
// It returns one warning if any cell has a line break, since two ditto marks make one cell of all
// the rows between them.
pub fn File.each_row(
  self,
  columns: [Str],
  handle: fn(Place, [Str]) fails Problem,
  optional: [Str] = [],
) -> List<Warning> {
  split_rows = @read_rows(columns, optional, handle) catch csv.ParseError(e) {
    fail Place { file: @name, line: e.line }.problem(e.kind.message().text())
  }

  line = split_rows.first() else return []
  [:line_breaks(split_rows.size, Place { file: @name, line })]
}

// Returns the first line of each row that has a line break inside a cell.
fn File.read_rows(
  self,
  columns: [Str],
  optional: [Str],
  handle: fn(Place, [Str]) fails Problem,
) -> List<Size> {
  var reader = csv.reader(@text, ','), split_rows = List<Size>()
  _ = next_filled_row(edit reader, edit split_rows)
  names = reader.row.map(name => name.trim().lower_ascii())
  header = Place { file: @name, line: reader.line }
  var positions = List<Size?>()
  for column in columns {
    at = find_column(header, names, column)
      else fail header.problem("the header has no column \"{column}\"")
    positions.push(at)
  }

  for column in optional { positions.push(find_column(header, names, column)) }

  while next_filled_row(edit reader, edit split_rows) {
    place = Place { file: @name, line: reader.line }
    if reader.row.size != names.size {
      fail place.problem("a row has a different number of cells than the header")
    }

    handle(place, positions.map(found => if found is some(at) {
      reader.row[at].trim()
    } else {
      ""
    }))
  }

  split_rows
}

// Returns false if there isn't one. Spreadsheets save a blank row as a line of commas.
fn next_filled_row(edit reader: csv.Reader, edit split_rows: List<Size>) -> Bool {
  while reader.next() {
    if reader.row.all(cell => cell.is_blank()) { continue }
    if reader.row.any(cell => cell.has('\n') or cell.has('\r')) { split_rows.push(reader.line) }
    return true
  }

  false
}

fn find_column(header: Place, names: [Text], column: Str) -> Size? {
  if names.count(name => name == column) > 1 {
    fail header.problem("the header has more than one column \"{column}\"")
  }

  names.find_where(name => name == column)
}
