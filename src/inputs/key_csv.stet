// Reads a contest's key.csv, which has the clues and what's accepted for each.
import unicode
import ../characters { is_invisible }
import ../marking { Clue, Ruling, Solution }
import ../names { name_key }
import ../tamil { Word }
import ./sheet { Problem, Row, Sheet }

pub fn read_key(text: Str) -> List<Clue> {
  key = Sheet.read(text)
  label_at = key.column("clue")
  answers_at = key.column("answers")
  spellings_at = key.column("spellings")
  withdrawn_at = key.column("withdrawn")

  var clues = List<Clue>(), headings = Set<Text>()
  for row in key.rows {
    label = row.cells[label_at]
    heading = name_key(label)
    if heading is "" | "subscriber" | "name" {
      fail row.problem("a clue can't be called \"{label}\"")
    }

    if not headings.add(heading) { fail row.problem("clue {label} is listed twice") }
    ruling: Ruling = match name_key(row.cells[withdrawn_at]) {
      "yes" | "ஆம்" => :withdrawn
      "" | "no" | "இல்லை" => :stands(read_solution(row, answers_at, spellings_at))
      else => fail row.problem("withdrawn must be yes, no or empty")
    }

    clues.push(Clue { label, ruling })
  }

  if clues.is_empty() { fail Problem { line: 1, message: "there are no clues" } }

  clues
}

fn read_solution(row: Row, answers_at: Size, spellings_at: Size) -> Solution {
  answers = read_words(row, answers_at)
  if answers.is_empty() { fail row.problem("the clue has no answer") }

  // The spellings aren't held to this, so that the editor can allow a look-alike.
  for answer in answers {
    if answer.letters.first_where(letter => not tamil.is_in_alphabet(letter)) is some(odd) {
      parts = odd.map(char => "{char}").join(" + ")
      fail row.problem("\"{answer.text()}\" has {parts}, which isn't a Tamil letter")
    }
  }

  Solution { words: answers + read_words(row, spellings_at) }
}

// A word in an old font's encoding, or two with a comma between them, would mark everyone wrong.
fn read_words(row: Row, column: Size) -> List<Word> {
  var words = List<Word>()
  for typed in row.cells[column].split('|') {
    if not tamil.is_all_tamil(typed) {
      fail row.problem("\"{typed}\" must be in Tamil letters only, with | between answers")
    }

    // `Word` ignores spaces, so one that was typed for | would run two answers together.
    if unicode.trim_where(typed, is_invisible).char_list().any(char => char.is_space()) {
      fail row.problem(
        "\"{typed}\" has a space or a line break, so put | between answers or join the words"
      )
    }

    word = Word(typed)
    if not word.is_blank() { words.push(word) }
  }

  words
}
