import ./samples { invisible_chars }

fn column_of(text: Str, heading: Str) -> List<Text> {
  sheet = Sheet.read(text)
  at = sheet.column(heading)
  sheet.rows.map(row => copy row.cells[at])
}

test "an empty row is skipped, wherever it is and however many cells it has" {
  (at, commas) = (each(0..=3), each(0..=3))
  for char in invisible_chars().filter(other => other != '\u{0}') {
    var lines: List<Text> = ["a,b", "1,2", "3,4"]
    lines.insert(at, "\"{char}\"{",".repeat(commas)}")
    expect column_of(lines.join("\n"), "b") == ["2", "4"]
  }
}

test "a column is found exactly when one heading names it, whatever the others are" {
  headings = List.filled_by(3, _ => each("a", "A", "b", ""))
  text = ",,\n{headings.join(",")},c\n0,1,2,3"
  found = [0, 1, 2].filter(at => headings[at] is "a" | "A")
  if found is [at] {
    expect column_of(text, "a") == ["{at}"]
  } else {
    expect column_of(text, "a") fails Problem { line: 2, .. }
  }
}

test "a row that's short, long or wiped out by a crash is refused" {
  row = each("1", "1,2,3", "1,2,", "\u{0}\u{0}\u{0}")
  expect Sheet.read("a,b\n\n{row}") fails Problem { line: 3, .. }
}
