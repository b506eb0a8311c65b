# Tamil Puzzle Contest Results

`puzzle` is a command for the editor of a Tamil weekly's word puzzle. It marks the readers' typed
entries by whole Tamil letters, divides the week's prize fund, and prints the list to pay from. It
also reports the season's leaders and the clues that fooled most people. It only reads your files,
and never changes them.

Build it once, from this folder:

    stet release -o out/puzzle

## Judging a week

A season is a folder of CSV files, saved as UTF-8. These steps judge week 2 of the season in
[example/](example), where the files are already in place.

**1. Add the week to contests.csv,** which lists the contests in order. `fund` is the week's new
money in rupees. `shares` are the percentages for the best score, the second best and so on, and
they add up to 100. `entry_limit` is how many of each subscriber's entries count.

    contest,fund,shares,entry_limit
    week-1,10000,50 30 20,2
    week-2,10000,50 30 20,2

**2. Write the key in week-2/key.csv.** Give each clue's accepted answers, with the printed one
first, and any other spellings that you allow. Put `|` between them. To withdraw a clue, write `yes`
in the last column.

    clue,answers,spellings,withdrawn
    1,பொங்கல்,,
    2,ஐயா,அய்யா,
    3,மலை|குன்று,,
    4,கடல்,,yes

**3. Save the entries as week-2/entries.csv,** in the order that they arrived, with a column for
each clue. `name` is optional. In every file, columns are found by their headings, and others are
ignored, unless they look like [a slip](#slips-that-stop-the-run). The example's entries begin:

    subscriber,name,1,2,3,4
    S101,மீனா,பொங்கல்,ஐயா,மழை,கடல்
    S102,முருகன்,பொங்கல்,அய்யா,குன்று,ஆழி
    S103,கயல்,போங்கல்,ஐயா,மழை,கடல்

**4. Read the report.**

    $ out/puzzle report example
    Contest          week-2
    Subscribers      5
    Entries          6 counted, 1 over the limit of 2 each
    Full marks       8
    Withdrawn clues  4

    PRIZES
    Tier  Share  Score  Winners    Each   Total
       1    50%      8        1  ₹6,000  ₹6,000
       2    30%      7        2  ₹1,800  ₹3,600
       3    20%      6        1  ₹1,800  ₹1,800

    Brought forward   ₹2,000
    Added            ₹10,000
    Fund             ₹12,000
    Prizes           ₹11,400
    Carried over        ₹600

    SEASON STANDINGS after 2 contests
    Rank  Score  Contests     Won  Subscriber  Name
       1     14         2  ₹6,800  S101        மீனா
       1     14         2  ₹7,000  S102        முருகன்
       3     12         2  ₹2,800  S103        கயல்
       4     10         2  ₹1,000  S104        அன்பு
       5      7         1  ₹1,800  S105        யாழினி

    CLUES THAT FOOLED MOST PEOPLE
    Clue  Fooled  Blank  Answer: commonest wrong answers
    3          3      0  மலை: மழை (2), மாலை (1)
    1          2      0  பொங்கல்: திங்கள் (1), போங்கல் (1)
    2          0      1  ஐயா: none

**5. Print the list to pay from.** It's CSV, with each prize in rupees.

    $ out/puzzle winners example
    subscriber,name,score,prize
    S102,முருகன்,8,6000
    S101,மீனா,7,1800
    S105,யாழினி,7,1800
    S103,கயல்,6,1800

To keep the list, add `> winners.csv` to the command. To open it in a spreadsheet, import it as
UTF-8, with the `subscriber` column as text. Otherwise the spreadsheet may round a long number, or
take 12-3 for a date. A line break or a tab inside a name is printed as � (U+FFFD), so correct such
a name before you write the cheque.

If a file has a mistake, the command prints no results, and says what to correct. The exit code is
then 1. It's 2 for a wrong command line, and 3 if the output couldn't be written.

## Answering a reader's query

`uncounted` lists each entry that wasn't counted, with the line where it begins, the name typed in
it, what it would have scored and the reason.

    $ out/puzzle uncounted example
    line,subscriber,name,score,reason
    7,S103,கயல்,8,over the limit

`marks` shows how one subscriber's entries were marked, letter by letter.

    out/puzzle marks example S103

Each command is about the season's last contest, unless `--contest` names another. The report goes
down to rank 10 and shows three wrong answers to each clue, unless you ask for other lengths.

    out/puzzle winners example --contest week-1
    out/puzzle report example --leaders 3 --wrong 5

## How it's judged

- **Letters.** கொ is one letter however it's stored, and கோ is another. Spaces, punctuation,
  invisible characters and [symbols](#symbols) in an entry's answers are ignored.
- **Marks.** A clue is worth a mark for each letter of its printed answer, and any accepted answer
  or allowed spelling earns them all. Anything else earns a mark for each letter in its right place
  in the one that it fits best, but never full marks. Places are like the squares of a grid, so a
  dropped letter also costs the letters that it shifts. A withdrawn clue earns nothing.
- **Entries.** A subscriber's earliest entries count, up to the limit, and the best is their score.
  So they win at most once in a contest, and sending too many disqualifies nobody.
- **Prizes.** Subscribers with the same score form a tier, and split its share equally, rounded down
  to a rupee. They never get more each than the tier above, and a score of zero wins nothing. What
  isn't paid joins the next contest's fund.
- **Standings.** Each subscriber's scores are added up over the season, and equal totals share a
  rank.

## Round sums

To pay a contest's prizes in round sums, give contests.csv a `round_to` column.

    contest,fund,shares,entry_limit,round_to
    week-2,10000,50 30 20,2,10

`round_to` is a whole number of rupees, 1 or more. With no such column, or an empty cell, it's 1.
Anything else stops the run, even in a contest after the one that `--contest` names. A misspelled
heading, such as `round to`, is ignored like any other unknown column, so prizes aren't rounded.

Each prize is worked out in whole rupees, and then rounded to the nearest multiple. Halfway goes up,
so with 10, ₹42 becomes ₹40 and ₹75 becomes ₹80. That's the prize in every output, and in working
out the carryover. A tier that rounds to nothing shows ₹0 in the report, and isn't in `winners`.

**Rounding never pays out more than the fund.** Six winners of ₹1,000 get ₹160 each, since ₹170
would cost ₹1,020. When the fund can't pay all the nearest sums, every tier starts from the multiple
below. Then, best first, each tier that's due to go up does, if what's left covers all its winners
and it wouldn't pass the tier above. The rest carries over. No debt is run up, even if a tier then
gets ₹0.

## The subscriber roll

Without a roll, any number that a reader types is paid. To check them, put **subscribers.csv** in
the season's folder. Each row is a period of subscription that includes both days, and an empty cell
leaves that end open. A number may have several rows, in any order, and matches as it does in
entries. `name` is optional.

    subscriber,name,from,until
    S101,மீனா,2026-04-01,2027-03-31
    S102,முருகன்,,2026-12-31
    S102,,2027-01-15,

contests.csv then needs a `date` for every contest. Dates are real days, written as they are here.

    contest,fund,shares,entry_limit,date
    week-2,10000,50 30 20,2,2027-01-08

An entry is **set aside** if it has `no number`, if its number is `not on the roll`, or if it's
`not subscribed` on that contest's date. It takes no part in the limit, prizes, standings, wrong
answers, or the report's Subscribers and Entries. A lapsed subscriber keeps their earlier results.

- `report` has a line such as `Set aside  3 (best score 5)`, which shows whether a mistyped number
  may have cost somebody a prize.
- `uncounted` lists the entries that were set aside, among those that are over the limit.
- `marks` says why a number's entries were set aside.
- The winners and the standings have the last name that the roll gives for the number, if any.

The run stops if the roll can't be read, lacks a column or has no subscribers, or if a row has a bad
date, `until` before `from`, a missing or rounded number, or `??` in its name. It also stops for
a contest with a bad date or none, and for damage in an entry, even one that would be set aside.

Every run judges the season from its start, with the roll as it is today. If the roll no longer
covers a past winner, the prize that they were already paid goes back in the fund, and is paid out
again. So take care in these three cases:
- **When a subscription lapses,** fill in `until`, and keep the row.
- **When a reader renews,** add a new row, or move `until` later if there was no gap. Never type
  over `from`.
- **When you start a roll in mid-season,** give everyone who has entered so far a row that covers
  those weeks, even if they've since left. Then check that `report` still shows the same carryover.
  Or else wait, and start the roll with the next season.

The roll has other limits:
- **A reissued number has its last holder's name,** even in earlier weeks. Give a new subscriber a
  new number, at least until the season ends.
- **`042` and `42` are one subscriber,** even if the roll has a row for each, since a plain number's
  leading zeros are dropped. They share an entry limit, and the later row's name.
- **A number mistyped as another subscriber's is taken as theirs.** It uses one of their entries,
  and they get whatever it wins.
- A file with any other name isn't a roll. If the report has no `Set aside` line, none was read.

## What's proved, and what's tested

A rule that's proved holds in every run that gives results, while one that's tested has only been
tried on examples. The judging is mostly proved. Parsing the files and printing the results are only
tested.

### Proved

- **Encodings.** Answers that Unicode counts as the same text, stored in different ways, become the
  same letters.
- **Vowel signs.** Two Tamil answers that differ in a vowel sign stay different. Tidying an answer
  for marking never loses, adds, changes or moves a sign, a vowel or a consonant. The proof leaves
  out the consonants ஶ and ஸ, and answers that have another script, the digits 0 to 9, or a symbol
  that can be stored in parts, such as ≠.
- **Letters.** A word is split with nothing lost, and each piece is exactly one letter: a character,
  க்ஷ or ஸ்ரீ, with all the signs that follow it.
- **Marks.** An answer earns full marks exactly when its letters are an accepted answer's or an
  allowed spelling's. Otherwise it earns the marks described above.
- **The roll.** A number is subscribed on just the days that its rows include, in whatever order
  they come. An entry is set aside exactly when it has no number or isn't subscribed on the
  contest's date, and for the right reason. Nobody scores or is paid unless they were subscribed on
  that date. Their name in the standings is the last that the roll gives, if it gives one.
- **Entries set aside** change no prize, carryover, standing or count of wrong answers, nor which
  other entries count. Below, "entered" leaves them out.
- **Entries.** A subscriber's earliest entries count up to the limit, and no others. Everyone who
  entered gets one score, the best of those.
- **Uncounted entries.** Each entry is either counted or listed once, and never both. The list is in
  the order of their lines, with each one's score.
- **Prizes.** Each tier pays what's described above. Equal scores receive equal prizes, and a lower
  score never receives more. Prizes plus carryover equal the fund in whole rupees, in each contest
  and over the season, and the carryover is never negative.
- **Round sums.** Every prize is a multiple of its contest's `round_to`. It's the nearest one if the
  fund can pay every tier its nearest, and otherwise is [as described above](#round-sums). A
  contest's rounding moves each of its own prizes by less than `round_to`, though the change in its
  carryover can move later prizes by more. A `round_to` of 1 changes no prize or carryover.
- **The season.** Each contest is judged with its own fund, shares, `round_to` and entry limit, and
  the last one's carryover. It changes no earlier result.
- **Winners.** The list has everyone who won a rupee or more, once each and best first, and nobody
  else. Its prizes and the carryover add up to the fund.
- **Standings.** Everyone who entered is there once, best first, with their own contests, score and
  winnings. A rank is one more than the number who scored more. The winnings and the carryover add
  up to the season's funds.
- **Wrong answers.** Each clue that stands is listed once, with how many people it fooled and how
  many left it blank, hardest first. Each wrong answer is listed once, in its own letters, with how
  many people gave it, commonest first.
- **Withdrawn clues.** What anyone wrote for one changes no score, prize, carryover, standing or
  count of wrong answers, nor which entries count.
- **Unlisted weeks.** Without `--contest`, each name in the season's folder either matches a listed
  contest's, or was looked into and had no entries. Matching names, and looking for entries.csv, are
  only tested.
- **Zero bytes.** No file that the run read has one.

The proofs rely on the claims of Stet's own libraries, and on their Unicode tables.

### Only tested

- Each of the 247 letters and the Grantha ones is that letter in all its encodings. The tests try
  every letter, and every pair of letters inside a word.
- ஸ்ரீ's two encodings match, ஶ and ஸ otherwise differ, and vowel signs differ beside another script
  or a symbol such as ≠.
- The right characters are ignored in an answer. It's proved that none in Unicode's Tamil block is.
- A symbol before or after an answer never changes its marks. The tests try every symbol, whole and
  decomposed.
- The files are read correctly, and damaged ones and [the slips below](#slips-that-stop-the-run) are
  refused. The tests try two stray quotes in every column and pair of rows of small files, and the
  line that's given for a zero at each byte.
- The listed contests are played in order, and the results are those of the one that was asked for.
- `round_to` is read correctly, and a missing column or an empty cell is taken for 1.
- The roll is found, its rows and dates are read, and each contest gets the roll and its own date.
- The program tells who sent an entry, which the roll, the entry limit and being paid once all
  depend on. The tests try a number with every encoding of every letter, and with each invisible
  character, punctuation mark and symbol, whole and decomposed.
- The names in `winners`, and the numbers, names and reasons in `uncounted`, are filled in
  correctly, and both lists are well-formed CSV.
- All that's printed is right, including the standings and the wrong answers when they're cut to the
  length asked for. test/season.py compares the built program with a separate model, with and
  without a roll and round sums, at up to 10,000 entries a contest.

### Checked on every run

The program checks that a contest's shares add up to 100, that the season's funds aren't too large
to add up, that a clue which stands has an answer, and that an entry has a cell for each clue.

## Slips that stop the run

These slips could pay the wrong readers, so each makes every command exit with 1 and print no
results. The message gives the file, the line where the first such row begins, and what to correct.

- **A week that isn't in contests.csv.** Without `--contest`, each folder directly inside the
  season's that has an entries.csv must be listed. The message names the first that isn't, in sorted
  order. A folder that can't be looked into, or a link that leads out of the season's, stops the run
  too, since it may have entries. Names match as `--contest` does, so `W1` beside a listed `w1` goes
  unnoticed. So does a week that has no entries.csv yet, or whose folder is deeper or elsewhere.
- **A clue that's missing from the key.** A heading in entries.csv that has a digit, of any script,
  must be a clue in the key, standing or withdrawn. So `phone` is ignored, but `phone 2` has to be
  renamed. A missing clue with no digit in its label goes unnoticed, and ², ② and ௰ aren't digits.
- **A second batch under other headings.** A later row of entries.csv is a row of headings if its
  cells include `subscriber` and every clue's label, standing or withdrawn, matched as headings are.
  It must match the file's headings cell for cell, and is then read as an entry from SUBSCRIBER. A
  batch that has no headings, or whose headings lack one of those, goes unnoticed.
- **A space typed for `|`.** An answer or an allowed spelling in the key can't have a space or a
  line break between its letters, so type an answer of two words joined, as in the grid. Spaces
  beside `|` are fine, and a withdrawn clue's answers aren't checked. Two answers with nothing
  between them, or only a character such as a zero-width space, are still read as one.
- **Two stray quotes,** which make one cell of the rows between them. In every kind of file, no
  cell can have both a line break (LF or CR) and as many commas as the file has columns, less one.
  That holds in every column, even an unused one or a withdrawn clue's, so a real address with that
  many commas has to go on one line. Other cells can have line breaks. The check has two limits,
  and either can cost an entry unnoticed: rows that also lack cells, and stray quotes that pair with
  other cells' own quotes rather than with each other.
- **A zero byte,** as a crash can leave, anywhere in a file that the run reads: even in a heading,
  an unused column or a withdrawn clue's. A stray quote above it can make the message give an
  earlier line. Other control characters don't stop the run, and the files of contests after the one
  that `--contest` names aren't read. A file that a crash only cut short can go unnoticed.
- **A rounded subscriber number,** such as 9.19877E+11 or 9,19877E+11, in entries or the roll.
  That's one with a digit, `E+` or `e+`, and a digit in a row, leaving aside spaces and invisible
  characters, or a plain number such as 9.E+11. The digits can be of any script, but the `+` must be
  ASCII. `12E3` is still a number, and one that's stored as 919877000000 goes unnoticed.
- **An entry that has lost its Tamil,** as it does in a spreadsheet's plain CSV format. That's one
  whose answers to the clues that stand are all ASCII, with `??` in any of them. If the reader
  really typed `??`, empty those cells. Beside an answer that has Tamil or anything else outside
  ASCII, `??` is just blank. A lone `?`, or Tamil that's garbled in another way, goes unnoticed.

## Symbols

**In an answer,** symbols are ignored, and an answer that has nothing else is blank. A symbol is
whatever Unicode classes as one, such as `~`, `|`, ₹ or an emoji, except those in its Tamil block,
such as ௹. One such as ≠ is ignored whole, however it's stored. The key can't have them. ℹ️ and
keycaps such as 1️⃣ aren't symbols to Unicode, so they still make an answer wrong.

**In a subscriber number,** every punctuation mark and symbol is ignored, even ௹ or one that looks
like letters, except that it parts two digits. So `S1™` is S1, `№101` is 101, `12´3` is 12-3, and ´
alone is no number. Ⓢ is a symbol too, while ℹ️ and keycaps aren't. Full-width letters and digits
match plain ones.

## Working on the program

The program is written in Stet. [NOTES.md](NOTES.md) has the rules that a change must keep, and the
finer ones that this page leaves out. A change has to pass `stet prove --thorough`, and then
`stet test --thorough --scripts`.

- src/main.stet is the command line, and src/folder.stet plays a season's contests in order.
- src/inputs/ has a reader for each kind of file.
- The other modules in src/ tidy the text, judge the entries and lay out the results. Each one's
  first comment says what it's for, and its tests are beside it.
- src/proofs/ has the longer proofs, while each function's own claims are at its top.
- src/end_to_end/ tests whole commands on a simulated machine, and test/ runs the built program.

A season of 52 contests, each with 10,000 entries to 15 clues, takes about 5 seconds and 60 MB, or
80 MB with a roll of 100,000 rows.
