// Reads a CSV file that has headings, as a spreadsheet saves it.
import csv
import unicode
import ./tamil

// A mistake in a file, in words for the editor.
pub data Problem { line: Size, message: Text }

pub data Row { line: Size, cells: List<Text> }

pub fn Row.problem(self, message: Str) -> Problem { Problem { line: @line, message } }

// Every row has a cell for each heading.
pub type Sheet { headings: Row, pub readonly rows: List<Row> }

pub fn Sheet.read(text: Str) -> Sheet {
  read_rows(text) catch e { fail Problem { line: e.line, message: "{e.kind.message()}" } }
}

fn read_rows(text: Str) -> Sheet {
  var reader = csv.named_reader(text, ',')
  reader.rename_columns(heading => tamil.name_key(heading))
  var sheet = Sheet { headings: Row { line: reader.line, cells: reader.names }, rows: [] }
  while reader.next() {
    // A spreadsheet saves an empty row as a line of commas.
    if reader.row.all(cell => cell.is_blank()) { continue }
    cells = reader.row.map(cell => copy unicode.trim(cell))
    sheet.rows.push(Row { line: reader.line, cells })
  }

  sheet
}

pub fn Sheet.find_column(self, heading: Str) -> Size? {
  @headings.cells.find(tamil.name_key(heading))
}

pub fn Sheet.column(self, heading: Str) -> Size {
  @find_column(heading) else fail @headings.problem("no column is headed \"{heading}\"")
}
