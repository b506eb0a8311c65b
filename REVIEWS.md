# Reviews

## 2027-01-08, at 1c2d866

### Tried
- 600 random seasons of three contests against a new model, with mixed encodings, symbols, ties,
  withdrawn clues, rolls, round sums and funds from 0 to 10^18. The winners, carryover, standings,
  wrong answers and uncounted entries all agreed.
- The edges of dates, funds and `round_to`, odd names and numbers, and contests with no entries or
  no clue standing.
- Files that were cut short, partly zeroed, pasted twice, linked, nested or in another encoding,
  stray quotes, and a full disk.
- 52 contests of 10,000 entries (5 s), 300,000 subscribers, 200,000 entries from one, 2,000 clues
  and an answer with 300,000 signs. None was slow, and nothing panicked.

### Bugs
Each has a fund of ₹1,000, shares of `60 40`, an entry limit of 1, and the clues 1 (தமிழ்) and
2 (மலை|குன்று). entries.csv is headed `subscriber,name,1,2`. There's no roll unless it says so.

**1. Entries that a crash turned to zero bytes are lost without warning.** Take these rows, and
overwrite the last 32 bytes, which are all that follow மழை, with zero bytes.

    S1,a,தமிழ்,மழை
    S2,b,தமிழ்,மலை

- Right: exit 1 with the file and line, as happens if the zeros begin one byte later. Damage to a
  file stops the run (NOTES.md, rule 6). Undamaged, S2 wins ₹600 and S1 ₹400.
- Seen: `winners` exits 0 and pays S1 ₹600. S2 is gone, and `uncounted` lists nothing.
- Zeroing instead the 31 bytes from மழை up to மலை gives S1 full marks, with S2's answer.
- A file of 1,000 entries was zeroed from each multiple of 4,096 bytes to its end. Nine of the ten
  were refused, and the other gave results for 933 subscribers.
- A roll whose last column is `name` loses its later rows in the same way, and those subscribers
  are set aside as `not on the roll`.

**2. The symbol ´ (U+00B4) in a number makes another subscriber.**

    S1,a,தமிழ்,மலை
    S1´,a,தமிழ்,மலை
    S2,b,தமிழ்,மலை

- Right: S1 and S2 get ₹300 each, and line 3 is over the limit, as it is with a backtick for the ´.
  NOTES.md says that symbols only matter between digits.
- Seen: all three rows get ₹200, so S1 is paid twice. With a roll that has S1, an entry from `S1´`
  is set aside as `not on the roll`, and loses its prize.
- ¯, ˜, ‾, ™, ₨ and № also make another subscriber.
- A lone entry whose number is just ´ is paid ₹600. NOTES.md says that's no number, so it should
  stop the run.

**3. A rounded number with a decimal comma isn't refused.** This needs a spreadsheet that's set to
such a locale, so it's unlikely in India.

    "9,19877E+11",a,தமிழ்,மழை
    "9,19877E+11",b,தமிழ்,மலை

- Right: exit 1, as for 9.19877E+11. NOTES.md says that a rounded number stops the run.
- Seen: exit 0, with both taken for subscriber 9-19877E11. a is paid ₹600, and b's perfect entry is
  over the limit.

### For the owner to decide
These follow rules or gaps that README.md or NOTES.md gives, but could hurt a reader. Each was
tried, and exits 0.
- **Rounding can pay nobody.** 101 winners of all ₹1,000, with a `round_to` of 10, get ₹0 each,
  since ₹10 each would cost ₹1,010. This is the worst of the open question in NOTES.md.
- **A misspelled heading,** such as `round to`, is ignored, and ₹603 is paid unrounded.
- **A reissued number's prize goes out in the wrong name.** If the roll has S1 as மீனா until January
  and as கயல் from February, January's winners name கயல்.
- **Two numbers on the roll can be one.** `12 345` and `123 45` share an entry limit, and the first
  one's prize has the second one's name.
- **Anyone can use up a subscriber's entries.** A blank entry sent first under S1 puts S1's perfect
  one over the limit, even with a roll.
- **Without a roll,** `101.0` is paid as well as `101`, and a second row of headings is in the
  standings.
- **Garbled Tamil passes unless it's `??` in an answer or in the roll's names.** Answers that became
  U+FFFD or were read as Latin-1 score 0, and மாலை with its ா turned to U+FFFD earns full marks for
  மலை. If the roll's செ101 became `??101`, it's read as 101, and செ101 is set aside.
- **A file that's cut short in a row's last cell** is judged as if it were whole.
- **Two stray quotes in rows that also lack cells** still cost an entry, despite rule 7 in NOTES.md.
  The lines `S1,"a` and `S2,b",தமிழ்,மலை` pay S1 for S2's answers.
- **A zero-width space for `|` in the key** pays மழை ₹600 and குன்று ₹400.
- **A clue that's missing from the key** goes unmarked if its label has no digit, such as அ.
- **The look-alike கெளரவம்** earns 0 of 4 for கௌரவம், unless the editor lists it.
- **A few emoji cost a right answer a mark:** ℹ️, keycaps, and any character too new for the
  program's Unicode tables.

## 2027-01-08, a second review, at da571a6
The code hasn't changed since the review above, so its bugs are still open. This one found nothing
that an ordinary week would meet. Bugs 4 and 5 are further cases of bugs 1 and 3.

### Tried
- Every line of `report`, `marks` and `uncounted` against a new model, in 500 random seasons, with
  `--contest`, `--leaders` and `--wrong`. The files had shuffled columns, CRLF, empty rows and cells
  of several lines, and the answers had conjuncts and joined emoji. All agreed, line numbers too.
- 60,000 files with two stray quotes among properly quoted cells (bug 6), and 20,000 seasons with
  random damage. Nothing panicked.
- Wrong command lines, odd names for seasons and contests, and escapes and formulas in names.
- Links. One to a season's folder works. One that leads out of it is refused, as is a key.csv that
  links to ../key.csv, with a message that's meant for a programmer.
- A million empty rows, 5,000 contests, 50,000 entries with nearly every answer different (4 s), and
  200,000 marks out of order. None was slow. But 5,000 entries that a spreadsheet has padded to
  16,384 columns take 2 GB.

### Bugs
The fund, shares, limit, clues and headings are as above, unless it says otherwise.

**4. Zero bytes in key.csv bring a withdrawn clue back, and in contests.csv they lose a contest.**
End key.csv with `2,மலை|குன்று,,yes` and LF, and overwrite its last four bytes with zero bytes.

    S1,a,தமிழ்,மழை
    S2,b,தமிழ,மலை

- Right: exit 1 with the file and line, as happens if the zeros begin one byte later. The file is
  damaged, and a withdrawn clue is withdrawn for everyone. Undamaged, S1 wins ₹600 and S2 ₹400.
- Seen: exit 0. Clue 2 is marked, and each gets ₹300. No row is lost, unlike in bug 1.
- Let contests.csv list two contests, and end in a column that isn't used, such as `date` with no
  roll. Zero it from inside the first contest's date to its end. `winners` exits 0 and prints the
  first contest's list as the latest, so those readers would be paid again.

**5. A rounded number isn't refused if it has an invisible character.** Put a direction mark
(U+200E) after each number, as pasting might. A zero-width space before it does the same.

    9.19877E+11,a,தமிழ்,மழை
    9.19877E+11,b,தமிழ்,மலை

- Right: exit 1, as without the mark. NOTES.md says that invisible characters are ignored in
  subscriber numbers, and that a rounded number stops the run.
- Seen: exit 0, with both taken for subscriber 9-19877E11. a is paid ₹600, and b's perfect entry is
  over the limit. The roll takes such a number too, and `'9.19877E+11` also passes in entries.

**6. Two stray quotes in one column can cost an entry, even where every row is whole.** This is very
unlikely. Every case that was looked at had a cell that's just a comma and one that's just line
breaks. Here S1's note is a comma and S2's second answer is a line break. The stray quotes are the
one before மழை, and the second on the last line.

    subscriber,1,2,note
    S1,தமிழ்,"மழை,","
    S2,தமிழ்,"
    "",

- Right: exit 1, by rule 7 in NOTES.md. README.md only excepts rows that lack cells. Without the two
  quotes, S1 wins ₹600 and S2 ₹400.
- Seen: exit 0, and only S1 is paid. S2 is gone, and `uncounted` lists nothing.

### For the owner to decide
These are beside the list above. Each was tried, and exits 0.
- **Renewing a subscriber by typing over `from` pays a prize twice.** S1 alone enters week 1, and is
  paid ₹600. If S1's `from` then moves past that week, week 2 shares out ₹2,000 and not ₹1,400.
  Starting a roll in mid-season without a past winner does the same. README.md warns only of
  removing a row.
- **A week that isn't yet in contests.csv is ignored,** though its folder is there. `winners` then
  prints last week's list again, and the list doesn't say which contest it's for.
- **A second batch with its columns in another order is marked against the wrong clues.** Under a
  pasted `subscriber,name,2,1`, a perfect entry scores 0. With a roll, the only sign is that the row
  of headings is set aside.
- **A roll named `Subscribers.csv` isn't read** where file names have case, so any number is paid.
- **`042` and `42` on the roll are one subscriber,** and the first one's prize has the second one's
  name. An entry from `101²` is 1012's, and puts 1012's own over the limit.
- **The winners' list has numbers that a spreadsheet would change,** such as 919876543210, and 12-3
  for 12/3. Only NOTES.md says to import that column as text.
- **An answer in an old font's encoding scores 0,** as Bamini's `jkpo;` does for தமிழ். So does a
  spreadsheet's `#NAME?`.
- **Slips that may not show cost a mark:** a doubled pulli, ஂ for the pulli, and after an answer the
  apostrophe ʼ (U+02BC) or a Wingdings smiley (U+F04A).
- **A name on two lines in the roll** is `மீனா�சுந்தரம்` in the list that cheques are written from.
