data Numbered { number: Int }

Numbered is csv.Csv

fn numbers_in(text: Str) -> List<Int> {
  var numbers = List<Int>()
  each_row<Numbered>(text, (row, _line) => numbers.push(row.number))
  numbers
}

fn line_break_on(line: Int) -> Text {
  "line {line}: a cell has a line break, perhaps from a ditto mark"
}

fn problem(text: Str) -> Text? {
  _ = numbers_in(text) catch e { return e.message }
  none
}

table Note | cell: Str         | is_sound: Bool {
  blank    | ""                | true
  plain    | "wet"             | true
  quoted   | `"late, ""wet"""` | true
  ditto    | `"`               | false
  opened   | `"wet`            | false
  closed   | `wet"`            | false
}

test "wherever quotes are typed, each line is read as a row, or the file is refused" (
  notes: [(Note?, Note?); 3],
) {
  rows =
    notes[..each(1, 2, 3)].map(((left, right)) => (left else Note.blank, right else Note.blank))
  var text = "left,number,right\n"
  for at, (left, right) in rows { text.add("{left.cell},{at},{right.cell}\n") }
  numbers = numbers_in(text) catch _ {
    expect not rows.all(((left, right)) => left.is_sound and right.is_sound)
    return
  }

  expect numbers == List.filled_by(rows.size, at => at)
}

test "a line break in any cell is refused, with the line where its row starts" {
  // The last row may have the wrong length, as when two ditto marks are in different columns.
  lines: List<Text> = [
    "",
    "note,number,",
    "\"a, b\",1,",
    "",
    ",,",
    ",2,",
    each(",3,", ",3", ",3,,"),
  ]
  (line, ending) = (each(2, 5, 6, 7), each("\n", "\r\n"))
  var rows: List<List<Text>> = lines.map(text => text.split(',').map(cell => copy cell))
  column = each(0..rows[line - 1].size)
  rows[line - 1][column] = "\"{rows[line - 1][column]}{each("\n", "\r\n", "\r")}\""
  expect problem("\u{feff}" + rows.map(cells => cells.join(",")).join(ending))
    == line_break_on(line)
}
