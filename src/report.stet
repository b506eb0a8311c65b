// Lays out the results for the editor. Terminals disagree about how wide Tamil text is, so it goes
// in the last column of a table.
import unicode
import ./contest { Contest, Outcome }
import ./folder { Results }
import ./mistakes { WrongAnswer }
import ./prizes { Rupees }
import ./season { Season }
import ./marking

// Readers type their numbers, and every row of the standings is padded to the widest.
const max_number_width = 40

pub type RowCount = Int where it >= 1

pub fn full_report(results: Results, leaders: RowCount, wrong_answers: RowCount) -> Text {
  [
    overview(results.week),
    prize_tiers(results.week, results.outcome()),
    standings(results.so_far, leaders),
    hardest_clues(results.week, wrong_answers),
  ].join("\n")
}

// Groups digits in lakhs and crores.
pub fn rupees(amount: Rupees) -> Text {
  var left: Int = amount, groups = "", width = 3
  while left >= 10.pow(width) {
    groups = ",{(left % 10.pow(width)).zero_pad(width)}{groups}"
    left /= 10.pow(width)
    width = 2
  }

  "₹{left}{groups}"
}

expect [0, 999, 1000, 99_999, 100_000, 120_304_005].map(amount => rupees(amount))
  == ["₹0", "₹999", "₹1,000", "₹99,999", "₹1,00,000", "₹12,03,04,005"]

fn overview(week: Contest) -> Text {
  var counted = 0, over_limit = 0
  for _, bundle in week.mail.bundles {
    counted += bundle.counted.size
    over_limit += bundle.over_limit.size
  }

  withdrawn = week.clues.filter(clue => clue.ruling is :withdrawn).map(clue => clue.label)
  var rows: List<List<Text>> = [
    ["Contest", week.terms.name],
    ["Subscribers", "{week.mail.bundles.size}"],
    ["Entries", "{counted} counted, {over_limit} over the limit of {week.mail.limit} each"],
  ]
  if week.mail.roll is not none { rows.push(["Set aside", set_aside(week)]) }
  rows.push(["Full marks", "{week.clues.sum(clue => clue.full_marks())}"])
  rows.push(["Withdrawn clues", if withdrawn.is_empty() { "none" } else { withdrawn.join(", ") }])
  unicode.format_table(rows, [])
}

// The best score shows whether a mistyped number may have cost somebody a prize.
fn set_aside(week: Contest) -> Text {
  scores = week.mail.set_aside.map(one => marking.score(week.clues, one.entry.answers))
  best = scores.max() else return "none"
  "{scores.size} (best score {best})"
}

fn prize_tiers(week: Contest, outcome: Outcome) -> Text {
  var tiers: List<List<Text>> = [["Tier", "Share", "Score", "Winners", "Each", "Total"]]
  for at, share in week.terms.shares {
    tier = outcome.tiers.get(at) else {
      tiers.push(["{at + 1}", "{share}%", "-", "0", "-", rupees(0)])
      continue
    }

    total = rupees(tier.winners * tier.prize)
    tiers.push([
      "{at + 1}",
      "{share}%",
      "{tier.score}",
      "{tier.winners}",
      rupees(tier.prize),
      total,
    ])
  }

  account: List<List<Text>> = [
    ["Brought forward", rupees(outcome.fund - week.terms.added)],
    ["Added", rupees(week.terms.added)],
    ["Fund", rupees(outcome.fund)],
    ["Prizes", rupees(outcome.players.sum(player => player.prize))],
    ["Carried over", rupees(outcome.carryover)],
  ]
  tier_table = unicode.format_table(tiers, [:right; 6])
  "PRIZES\n{tier_table}\n{unicode.format_table(account, [:left, :right])}"
}

// Cutting by rank, and not by row, never lists one subscriber and leaves out their equal.
fn standings(so_far: Season, last_rank: RowCount) -> Text {
  var rows: List<List<Text>> = [["Rank", "Score", "Contests", "Won", "Subscriber", "Name"]]
  for leader in so_far.standings() {
    if leader.rank > last_rank { break }
    rows.push([
      "{leader.rank}",
      "{leader.score}",
      "{leader.contests}",
      rupees(leader.won),
      unicode.truncate(leader.subscriber.number, max_number_width),
      leader.name,
    ])
  }

  played = so_far.outcomes.size.with_noun("contest", "contests")
  "SEASON STANDINGS after {played}\n{unicode.format_table(rows, [:right; 4])}"
}

fn hardest_clues(week: Contest, shown: RowCount) -> Text {
  var rows: List<List<Text>> = [["Clue", "Fooled", "Blank", "Answer: commonest wrong answers"]]
  for clue in mistakes.by_clue(week) {
    answers = "{clue.answer}: {commonest(clue.wrong_answers, shown)}"
    rows.push([clue.label, "{clue.fooled}", "{clue.blank}", answers])
  }

  "CLUES THAT FOOLED MOST PEOPLE\n{unicode.format_table(rows, [:left, :right, :right])}"
}

fn commonest(answers: [WrongAnswer], shown: RowCount) -> Text {
  if answers.is_empty() { return "none" }
  listed = answers.first_items(shown).map(answer => "{answer.text} ({answer.people})").join(", ")
  if answers.size > shown { "{listed} and {answers.size - shown} more" } else { listed }
}
