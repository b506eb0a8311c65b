// Writes the lists that the editor opens in a spreadsheet.
import csv

// Readers typed the names, so neither a spreadsheet nor a terminal may act on them. This disarms
// formulas, and `cells` has to replace control characters.
pub fn write<T>(headings: [Text], items: [T], cells: fn(T) -> List<Text>) -> Text {
  var writer = csv.Writer.for_people(',', line_ending: :lf)
  writer.write_row(headings)
  for item in items { writer.write_row(cells(item)) }
  writer.take_text()
}

// Each list claims these two of its own rows. Together they say that after the headings, each row
// is written once, and no other row is.
pub spec fn has_written(count: Int) -> Bool { csv.Writer.write_row.calls.size == 1 + count }

pub spec fn is_next(written: [Text], headings: [Text], rows: [List<Text>]) -> Bool {
  line = csv.Writer.write_row.calls.size
  if line == 0 { written == headings } else { rows.get(line - 1) is some(row) and written == row }
}
