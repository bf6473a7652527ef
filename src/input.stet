// Reads the user's CSV files, and says where a mistake in one is.
import csv

// A file that has been read, with the name that the user knows it by.
pub data File { name: Text, text: Text }

pub data Place { file: Text, line: Int }

pub Place is Shown {
  fn text(self) -> Text { "{@file}:{@line}" }
}

// A reason why the input can't be turned into indices.
pub data Problem { message: Text }

pub fn Place.problem(self, message: Str) -> Problem { Problem { message: "{self}: {message}" } }

// Passes each row's cells in `columns` to `handle`, in that order and without the spaces around
// them. The file may have its columns in any order and any case, and may have others.
pub fn File.each_row(self, columns: [Str], handle: fn(Place, [Str]) fails Problem) {
  @read_rows(columns, handle) catch csv.ParseError(e) {
    fail Place { file: @name, line: e.line }.problem(e.kind.message().text())
  }
}

fn File.read_rows(self, columns: [Str], handle: fn(Place, [Str]) fails Problem) {
  var reader = csv.named_reader(@text, ',')
  reader.rename_columns(name => name.trim().lower_ascii())

  var positions = List<Size>()
  for column in columns {
    position = reader.names.find_where(name => name == column)
      else fail Place { file: @name, line: 1 }.problem("the header has no column \"{column}\"")
    positions.push(position)
  }

  while reader.next() {
    // Spreadsheets save a blank row as a line of commas.
    if reader.row.all(cell => cell.is_blank()) { continue }
    handle(Place { file: @name, line: reader.line }, positions.map(at => reader.row[at].trim()))
  }
}
