// Reads the kiosk's CSV files.

import csv
import ./vouchers { BadField }

pub data BadSheet { message: Text }

// Passes each row and its line number to `visit`. Columns are found by name.
pub fn each_row<Row: csv.Csv + Owned>(
  text: Str,
  may_lack: [Str] = [],
  visit: fn(Row, Int) fails BadField | BadSheet,
) {
  if row_with_line_break(text) is some(line) {
    fail BadSheet { message: "line {line}: a cell has a line break, perhaps from a ditto mark" }
  }

  var reader = reader_for<Row>(text) catch e { fail BadSheet { message: "{e}" } }
  required = csv.column_names<Row>().filter(name => not may_lack.has(name))
  if required.first_where(name => not reader.names.has(name)) is some(missing) {
    fail BadSheet { message: "there's no column named {missing}" }
  }

  options = csv.RecordOptions { allow_missing: may_lack, trim_cells: true }
  while (reader.next() catch e { fail BadSheet { message: "{e}" } }) {
    // A spreadsheet saves a row that was cleared as a line of commas.
    if reader.row.all(cell => cell.is_blank()) { continue }
    row = reader.decode<Row>(options) catch e { fail BadSheet { message: "{e}" } }
    visit(row, reader.line) catch BadField(field) {
      fail BadSheet { message: "line {reader.line}: {field.message}" }
    }
  }
}

// Returns the line where the first such row starts. All that's between two ditto marks is read as
// one cell, which hides rows. This reader allows any number of cells, since the marks may be in
// different columns. Other faults are left for each_row to report.
fn row_with_line_break(text: Str) -> Int? {
  // Only a quoted cell can have one, so most files needn't be read twice.
  if not text.has('"') { return none }

  var reader = csv.reader(text, ',')
  while (reader.next() catch _ { return none }) {
    if reader.row.any(cell => cell.has('\n') or cell.has('\r')) { return reader.line }
  }

  none
}

// Spaces around one of Row's headings are dropped. Other columns keep the names that they have.
pub fn reader_for<Row: csv.Csv>(text: Str) -> csv.Reader {
  columns = csv.column_names<Row>()
  var reader = csv.named_reader(text, ',')
  reader.rename_columns(name => if columns.has(trimmed(name)) { trimmed(name) } else { name })
  reader
}

// A cell or a heading as it's read.
pub fn trimmed(cell: Str) -> Text { cell.trim_chars(ascii_set(" \t")) }
