// Gets a file's text to its reader, and says where any mistake in it is.
import io
import ./sheet { Problem }

// Why the season can't be judged, in words for the editor.
pub data BadInput { message: Text }

pub fn read_file<T: Owned>(path: Path, parse: fn(Str) -> T fails Problem) -> T {
  parse(read_undamaged(path)) catch Problem(problem) {
    fail BadInput { message: "{path}:{problem.line}: {problem.message}" }
  }
}

pub spec fn has_read_no_zero_byte() -> Bool {
  every io.read(_, _) returned bytes { not bytes.has(0) }
}

fn read_undamaged(path: Path) -> Text {
  bytes = io.read(path)
  zero_at = bytes.find(0) else return bytes.into_text() else fail io.error(path, :not_utf8)

  // The zeros may begin inside a character. If more than that is wrong, as in UTF-16, say so.
  before = bytes[..zero_at].trim_partial_char().utf8() else fail io.error(path, :not_utf8)
  fail Problem {
    line: line_of_damaged_row(before),
    message: "the row has a zero byte, as a crash can leave, so restore the file from a good copy",
  }
}

// The line where the row with a zero byte begins, given the text before that byte. `csv.reader`
// can't say, since the text may end inside quotes.
fn line_of_damaged_row(before: Str) -> Size {
  var line = 1, row_line = 1, is_quoted = false
  for byte in before.bytes {
    if byte == '"' { is_quoted = not is_quoted }
    if byte != '\n' { continue }
    line += 1
    if not is_quoted { row_line = line }
  }

  row_line
}
