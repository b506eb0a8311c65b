// Shows how one subscriber's entries were marked, for when a reader queries their result.
import unicode
import ./contest { Contest }
import ./folder { Results }
import ./inputs/file { BadInput }
import ./mailbag { Entry }
import ./marking { Clue }
import ./report
import ./subscribers { Subscriber }

pub fn for_subscriber(results: Results, typed: Str) -> Text {
  wanted = Subscriber.read(typed)
  if wanted is some(subscriber) and set_aside_sheet(results.week, subscriber) is some(sheet) {
    return sheet
  }

  player = results.outcome().players.first_where(other => other.subscriber == wanted)
    else fail BadInput { message: "{typed} has no entry in {results.week.terms.name}" }
  bundle = results.week.mail.bundles.get(player.subscriber) else panic("every player has entered")

  summary: List<List<Text>> = [
    ["Contest", results.week.terms.name],
    ["Subscriber", player.subscriber.number],
    ["Score", "{player.score}"],
    ["Prize", report.rupees(player.prize)],
  ]
  var parts: List<Text> = [unicode.format_table(summary, [])]
  for entry in bundle.counted { parts.push(marked_entry(results.week.clues, entry)) }
  for entry in bundle.over_limit {
    parts.push("The entry on line {entry.line} is over the limit\n")
  }

  parts.join("\n")
}

// A contest has one date, so either all of a number's entries are set aside or none is.
fn set_aside_sheet(week: Contest, subscriber: Subscriber) -> Text? {
  sent = week.mail.set_aside.filter(one => one.sender == subscriber)
  if sent.is_empty() { return none }

  summary: List<List<Text>> = [["Contest", week.terms.name], ["Subscriber", subscriber.number]]
  var parts: List<Text> = [unicode.format_table(summary, [])]
  for one in sent {
    parts.push("The entry on line {one.entry.line} is set aside: {one.reason.label}\n")
  }

  parts.join("\n")
}

fn marked_entry(clues: [Clue], entry: Entry) -> Text {
  var rows: List<List<Text>> = [["Clue", "Marks", "Letters"]]
  for at, clue in clues {
    answer = entry.answers[at]
    marks = match clue.ruling {
      :stands(solution) => "{solution.marks(answer)} of {solution.full_marks()}"
      :withdrawn => "withdrawn"
    }

    rows.push([clue.label, marks, if answer.is_blank() { "-" } else { answer.text(between: " ") }])
  }

  score = marking.score(clues, entry.answers)
  "The entry on line {entry.line} scores {score}\n{unicode.format_table(rows, [])}"
}
