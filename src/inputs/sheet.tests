import ../samples { invisible_chars }

// What a reader says of a file: the line and message of its mistake, or "accepted".
pub fn refusal<T: Owned>(read_file: fn() -> T fails Problem) -> Text {
  _ = read_file() catch problem { return "{problem.line}: {problem.message}" }
  "accepted"
}

fn column_of(text: Str, heading: Str) -> List<Text> {
  sheet = Sheet.read(text)
  at = sheet.column(heading)
  sheet.rows.map(row => copy row.cells[at])
}

test "an empty row is skipped, wherever it is and however many cells it has" {
  (at, commas) = (each(0..=3), each(0..=3))
  for char in invisible_chars() {
    var lines: List<Text> = ["a,b", "1,2", "3,4"]
    lines.insert(at, "\"{char}\"{",".repeat(commas)}")
    expect column_of(lines.join("\n"), "b") == ["2", "4"]
  }
}

test "a column is found exactly when one heading names it, whatever the others are" {
  headings = List.filled_by(3, _ => each("a", "A", "b", ""))
  text = ",,\n{headings.join(",")},c\n0,1,2,3"
  found = [0, 1, 2].filter(at => headings[at] is "a" | "A")
  if found is [at] {
    expect column_of(text, "a") == ["{at}"]
  } else {
    expect column_of(text, "a") fails Problem { line: 2, .. }
  }
}

test "a row that's short or long is refused" {
  row = each("1", "1,2,3", "1,2,")
  expect Sheet.read("a,b\n\n{row}") fails Problem { line: 3, .. }
}

// Row 0 is the headings. A place is a row, and how far the quote is into that row's cell.
fn with_stray_quotes(rows: [List<Text>], column: Size, places: [(Int, Int)]) -> List<Text> {
  var typed = copy rows
  for (row, at) in places { typed[row][column].insert(at, "\"") }
  typed.map(cells => cells.join(","))
}

test "two stray quotes in one column never cost a row, wherever they are" {
  (width, ending) = (each(2..=4), each("\n", "\r\n", "\n\n"))
  (column, filling) = (each(0..width), each("", "ab", " "))
  var rows: List<List<Text>> = List.filled(4, List.filled(width, "x"))
  for edit row in rows { row[column] = filling }

  for first in 0..rows.size {
    for last in first + 1..rows.size {
      for opens in 0..=filling.size {
        for closes in 0..=filling.size {
          lines = with_stray_quotes(rows, column, [(first, opens), (last, closes)])
          expect Sheet.read(lines.join(ending)) fails Problem { .. }
        }
      }

      // Only these quotes make valid CSV.
      lines = with_stray_quotes(rows, column, [(first, 0), (last, filling.size)])
      line = 1 + first * ending.count("\n")
      expect Sheet.read(lines.join(ending)) fails Problem { line: (line), .. }
    }
  }
}

test "a cell is refused exactly when it has a line break and a row's worth of commas" {
  (width, commas) = (each(2..=5), each(0..=6))
  (gap, shape) = (each(" ", "\n", "\r\n", "\r"), each("_x*", "x_*y", "x*_"))
  cell = shape.replace("_", gap).replace("*", ",".repeat(commas))
  rest = ",".repeat(width - 1)
  text = "a{rest}\n\"{cell}\"{rest}"
  if gap != " " and commas + 1 >= width {
    expect Sheet.read(text) fails Problem { line: 2, .. }
  } else {
    expect column_of(text, "a") == [cell.trim()]
  }
}
