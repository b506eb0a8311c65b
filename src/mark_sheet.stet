// Shows how one subscriber's entries were marked, for when a reader queries their result.
import unicode
import ./contest { Contest }
import ./folder { Results }
import ./inputs/file { BadInput }
import ./mailbag { Entry }
import ./marking { Clue }
import ./report
import ./subscribers { Subscriber }

pub fn for_subscriber(results: Results, typed: Str) -> Text {
  week = results.week
  no_entry = BadInput { message: "{typed} has no entry in {week.terms.name}" }
  subscriber = Subscriber.read(typed) else fail no_entry

  // A contest has one date, so either all of a number's entries are set aside or none is.
  set_aside = week.mail.set_aside.filter(one => one.sender == subscriber)
  if not set_aside.is_empty() {
    reasons = set_aside.map(one => {
      "The entry on line {one.entry.line} is set aside: {one.reason.label}\n"
    })

    return lay_out(week, subscriber, [], reasons)
  }

  player = results.outcome().players.first_where(other => other.subscriber == subscriber)
    else fail no_entry
  bundle = week.mail.bundles.get(subscriber) else panic("every player has entered")
  totals: List<List<Text>> = [["Score", "{player.score}"], ["Prize", report.rupees(player.prize)]]
  var entries = bundle.counted.map(entry => marked_entry(week.clues, entry))
  for entry in bundle.over_limit {
    entries.push("The entry on line {entry.line} is over the limit\n")
  }

  lay_out(week, subscriber, totals, entries)
}

// A summary that ends with the rows of `totals`, and then a paragraph for each entry.
fn lay_out(
  week: Contest,
  subscriber: Subscriber,
  totals: [List<Text>],
  take paragraphs: List<Text>,
) -> Text {
  var summary: List<List<Text>> = [["Contest", week.terms.name], ["Subscriber", subscriber.number]]
  summary.extend(totals)
  paragraphs.insert(0, unicode.format_table(summary, []))
  paragraphs.join("\n")
}

fn marked_entry(clues: [Clue], entry: Entry) -> Text {
  var rows: List<List<Text>> = [["Clue", "Marks", "Letters"]]
  for at, clue in clues {
    answer = entry.answers[at]
    marks = match clue.ruling {
      :stands(solution) => "{solution.marks(answer)} of {solution.full_marks()}"
      :withdrawn => "withdrawn"
    }

    rows.push([clue.label, marks, if answer.is_blank() { "-" } else { answer.text(between: " ") }])
  }

  score = marking.score(clues, entry.answers)
  "The entry on line {entry.line} scores {score}\n{unicode.format_table(rows, [])}"
}
