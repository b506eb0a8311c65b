// The list of a contest's entries that weren't counted, and why.
import csv
import printf
import ./contest { Contest }
import ./mailbag { Uncounted }
import ./marking { Clue }

const headings: List<Text> = ["line", "subscriber", "name", "score", "reason"]

// Readers typed the names, so neither a terminal nor a spreadsheet may act on them.
pub fn as_csv(week: Contest) -> Text {
  // After the headings, each uncounted entry's row is written once, and no other row is.
  claim csv.Writer.write_row.calls.size == 1 + week.mail.uncounted().size
  claim before csv.Writer.write_row(_, written) {
    line = csv.Writer.write_row.calls.size
    if line == 0 {
      written == headings
    } else {
      week.mail.uncounted().get(line - 1) is some(listed) and written == cells(week.clues, listed)
    }
  }

  var writer = csv.Writer.for_people(',', line_ending: :lf)
  writer.write_row(headings)
  for listed in week.mail.uncounted() { writer.write_row(cells(week.clues, listed)) }
  writer.take_text()
}

fn cells(clues: [Clue], listed: Uncounted) -> List<Text> {
  claim result.size == headings.size and result[0].to_int() == listed.entry.line
  claim result[3].to_int() == marking.score(clues, listed.entry.answers)

  [
    "{listed.entry.line}",
    printf.replace_control_chars(listed.sender?.number else ""),
    printf.replace_control_chars(listed.entry.name),
    "{marking.score(clues, listed.entry.answers)}",
    listed.reason.label,
  ]
}
