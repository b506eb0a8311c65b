// The list of a contest's entries that weren't counted, and why.
import csv
import printf
import ./contest { Contest }
import ./csv_list
import ./mailbag { Uncounted }
import ./marking { Clue }

const headings: List<Text> = ["line", "subscriber", "name", "score", "reason"]

pub fn as_csv(week: Contest) -> Text {
  claim csv_list.has_written(week.mail.uncounted().size)
  claim before csv.Writer.write_row(_, row) {
    csv_list.is_next(row, headings, week.mail.uncounted().map(one => cells(week.clues, one)))
  }

  csv_list.write(headings, week.mail.uncounted(), one => cells(week.clues, one))
}

fn cells(clues: [Clue], listed: Uncounted) -> List<Text> {
  claim result.size == headings.size and result[0].to_int() == listed.entry.line
  claim result[3].to_int() == marking.score(clues, listed.entry.answers)

  [
    "{listed.entry.line}",
    printf.replace_control_chars(listed.sender?.number else ""),
    printf.replace_control_chars(listed.entry.name),
    "{marking.score(clues, listed.entry.answers)}",
    listed.reason.label,
  ]
}
