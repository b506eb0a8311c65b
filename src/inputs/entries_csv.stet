// Reads a contest's entries.csv, which has the entries in the order that they arrived.
import unicode
import ../mailbag { Entry, EntryLimit, Mailbag }
import ../marking { Clue }
import ../names { name_key }
import ../roll { DatedRoll }
import ../tamil { Word }
import ./cells { read_name, read_subscriber }
import ./sheet { Row, Sheet }

// Most readers type the same few answers, so each is normalized just once.
type WordCache { words: Map<Text, Word> = Map() }
  claim every typed, word in @words { word == Word(typed) }

fn WordCache.word(edit self, typed: Str) -> Word {
  claim result == Word(typed)

  copy @words.get_or_insert_by(typed, () => Word(typed))
}

// Where the parts of an entry are in its row.
data Columns {
  subscriber: Size,
  name: Size?,
  answers: List<Size>,   // one for each clue, in the key's order
  standing: List<Size>,  // those of the clues that aren't withdrawn
}

pub fn read_entries(
  text: Str,
  clues: [Clue],
  limit: EntryLimit,
  dated: DatedRoll? = none,
) -> Mailbag {
  claim if succeeds { result.limit == limit and result.roll == dated }

  // Each step covers the whole file, so their order decides which mistake is reported. Headings
  // come first, since an entry under the wrong ones may only seem to lack its Tamil or its number.
  entries = Sheet.read(text)
  columns = find_columns(entries, clues)
  if entries.rows.first_where(row => has_other_headings(row, entries.keys, columns)) is some(row) {
    fail row.problem(
      "these headings differ from the file's, "
        + "so put this batch in the same columns and remove this row"
    )
  }

  if entries.rows.first_where(row => has_lost_tamil(row, columns)) is some(row) {
    fail row.problem(
      "the Tamil has become ??, so this wasn't saved as UTF-8. Restore the entry, "
        + "or if the reader really typed ??, emptying those cells will do"
    )
  }

  var mail = Mailbag(limit, dated), cache = WordCache {}
  for row in entries.rows {
    sender = read_subscriber(row, columns.subscriber)
    if sender is none and dated is none { fail row.problem("the entry has no subscriber") }
    name = read_name(row, columns.name)
    answers = columns.answers.map(at => cache.word(row.cells[at]))
    mail.add(sender, Entry { line: row.line, name, answers })
  }

  mail
}

fn find_columns(entries: Sheet, clues: [Clue]) -> Columns {
  subscriber = entries.column("subscriber")
  name = entries.find_column("name")

  // A heading with a digit is taken for a clue's, whose answers would otherwise go unmarked. This
  // comes before looking for the clues' columns, so that a mistyped heading is the one that's
  // named.
  labels = Set.of(clues.map(clue => name_key(clue.label)))
  for at, heading in entries.headings.cells {
    if heading.char_list().any(unicode.is_digit) and not labels.has(entries.keys[at]) {
      fail entries.headings.problem(
        "\"{heading}\" isn't a clue in the key, so add it to key.csv or correct the heading"
      )
    }
  }

  var columns = Columns { subscriber, name, answers: [], standing: [] }
  for clue in clues {
    at = entries.column(clue.label)
    columns.answers.push(at)
    if clue.ruling is :stands(_) { columns.standing.push(at) }
  }

  columns
}

// A batch that was pasted in under other headings would be marked against the wrong clues.
fn has_other_headings(row: Row, file_keys: [Text], columns: Columns) -> Bool {
  if not row.cells.any(cell => is_subscriber_heading(cell)) { return false }
  keys = row.cells.map(cell => name_key(cell))
  if keys == file_keys { return false }
  found = Set.of(keys)
  columns.answers.all(at => found.has(file_keys[at]))
}

// Looking for a b first saves making a key of every answer, which is slow.
fn is_subscriber_heading(cell: Str) -> Bool {
  (cell.has('b') or cell.has('B')) and name_key(cell) == "subscriber"
}

// A spreadsheet's plain CSV format saves each Tamil character as ?, so every answer would be blank.
fn has_lost_tamil(row: Row, columns: Columns) -> Bool {
  columns.standing.all(at => row.cells[at].is_ascii())
    and columns.standing.any(at => row.cells[at].contains("??"))
}
