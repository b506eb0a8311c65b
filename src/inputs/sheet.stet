// Reads a CSV file that has headings, as a spreadsheet saves it. Money depends on the editor's
// files, so here and in each file's own reader, a mistake is refused and never skipped.
import csv
import unicode
import ../characters { is_invisible }
import ../names { name_key }

// A mistake in a file, in words for the editor.
pub data Problem { line: Size, message: Text }

pub data Row { line: Size, cells: List<Text> }

pub fn Row.problem(self, message: Str) -> Problem { Problem { line: @line, message } }

// `headings` are as they were typed, and `keys` are what they're matched by.
pub type Sheet {
  pub readonly headings: Row,
  pub readonly keys: List<Text>,
  pub readonly rows: List<Row>,
}
  claim @keys.size == @headings.cells.size
  claim every row in @rows { row.cells.size == @headings.cells.size }

pub fn Sheet.read(text: Str) -> Sheet {
  var rows = filled_rows(text) catch csv.ParseError(e) {
    fail Problem { line: e.line, message: "{e.kind.message()}" }
  }

  headings = if rows.is_empty() { Row { line: 1, cells: [] } } else { rows.remove(0) }
  if rows.first_where(row => row.cells.size != headings.cells.size) is some(uneven) {
    fail uneven.problem("a row has a different number of cells than the header")
  }

  Sheet { headings, keys: headings.cells.map(heading => name_key(heading)), rows }
}

fn filled_rows(text: Str) -> List<Row> {
  var reader = csv.reader(text, ','), rows = List<Row>()
  while reader.next() {
    // A spreadsheet saves an empty row as a line of commas.
    if reader.row.all(cell => is_empty_cell(cell)) { continue }
    row = Row { line: reader.line, cells: reader.row.map(cell => copy unicode.trim(cell)) }
    columns = rows.first()?.cells.size else row.cells.size
    if reader.row.any(cell => swallows_rows(cell, columns)) {
      fail row.problem(
        "a cell has a line break and a row's worth of commas, "
          + "so remove the stray quotes or the break"
      )
    }

    rows.push(row)
  }

  rows
}

// Two stray quotes in a column make one cell of the end of a row, any rows between, and the start
// of another. Pass the cell untrimmed, since its line break may be at either end.
fn swallows_rows(cell: Str, columns: Size) -> Bool {
  (cell.has('\n') or cell.has('\r')) and cell.count(",") >= columns - 1
}

fn is_empty_cell(cell: Str) -> Bool {
  for char in cell.chars {
    if not is_invisible(char) { return false }
  }

  true
}

// Only a heading that's looked for has to be unique.
pub fn Sheet.find_column(self, heading: Str) -> Size? {
  key = name_key(heading)
  at = try @keys.find(key)
  if @keys[at + 1..].has(key) {
    fail @headings.problem("two columns are headed \"{heading}\"")
  }

  at
}

pub fn Sheet.column(self, heading: Str) -> Size {
  @find_column(heading) else fail @headings.problem("no column is headed \"{heading}\"")
}
