# Notes

## Open questions for the owner
**Should something that can't be looked into count as an unlisted week?** The program can't tell
whether a locked folder, or a link that leads out of the season's folder, has an entries.csv. To
keep rule 15, either stops a run without `--contest`, even if it's harmless.

## Rules that must always hold
1. However my keyboard stores a letter, it scores the same.
2. A different vowel sign makes a different letter, and a wrong answer never earns full marks.
3. Nobody has more entries counted than the limit, and nobody loses an entry that's within it,
   unless the roll sets it aside.
4. Equal scores receive equal prizes, and nobody who scored less than me is paid more.
5. The prizes and the carryover add up to the fund, in whole rupees. Neither is ever negative.
6. A withdrawn clue is withdrawn for everyone: what anyone wrote for it changes nothing. Damage to
   the file still stops the run, even in that clue's column.
7. If a run gives results, two stray quotes in one column have cost nobody their entry, unless
   the rows also lack cells, or the stray quotes pair with other cells' own quotes.
8. Adding a symbol from outside the Tamil block before or after an answer never changes its marks.
9. With a roll, nobody is paid or scores in a contest unless they were subscribed on its date.
10. Every entry is either counted, or listed once by `uncounted`, and never both.
11. Prizes, carryover, standings and wrong answers are just what they'd be if the entries set aside
    had never been sent.
12. Every prize is a multiple of its contest's `round_to`.
13. Rounding moves a prize by less than `round_to`.
14. A season with no `round_to`, or with 1 throughout, has just the results that it would have
    without rounding.
15. If a run without `--contest` gives results, every folder of entries directly inside the season's
    is a listed contest.
16. If a run gives results, no file that it read has a zero byte.
17. Adding punctuation or a symbol before or after my subscriber number never makes me another
    subscriber.

## Other rules
- Letters earn marks by their place, as in the squares of a grid, so a dropped letter also costs the
  letters that it shifts.
- A subscriber wins at most once in a contest, by their best entry. Sending too many disqualifies
  nobody: the earliest count.
- A tier that would pay more per person than the one above is held down to it, and the rest carries
  over. That comes before rounding to `round_to`.
- If the fund can't pay every tier its nearest multiple of `round_to`, all start from the multiple
  below. Then, best first, each tier that's due to go up does, if what's left covers all its winners
  and it wouldn't pass the tier above. So a small tier may go up where a larger, better one can't.
  No debt is run up, even if a tier then gets ₹0.
- `round_to` is written as a fund is: in ASCII digits, with no ₹, comma or invisible character, and
  below 2^63. It may be more than the fund.
- Look-alikes differ: கெள typed for கௌ, or ா் for ர், has a different vowel sign. The editor can
  list one as an allowed spelling.
- க்ஷ with any sign is one letter, even where a reader's space or a non-joiner parts it. So is ஸ்ரீ,
  which is the same letter as ஶ்ரீ.
- Without a roll, subscriber numbers are trusted. A made-up or mistyped one, 1,001 for 1001, or a
  repeat of the headings is a new subscriber. With a roll, it's set aside as not on the roll.
- A number that's nothing but punctuation, symbols or invisible characters is no number. `marks`
  can't be asked about such entries, so only `uncounted` shows them.
- With a roll, even the contests after the one that `--contest` names need their dates. The dates
  needn't be in order or differ, and contests are still played as they're listed.
- A date has ASCII digits, and nothing but spaces around it. One with an invisible character is
  refused, even if the cell looks empty.
- Control and formatting characters count as invisible, and are ignored in answers and in subscriber
  numbers. A zero byte is the exception, and is reported before any other mistake in its file,
  unless what comes before it isn't UTF-8.
- A stray stroke or accent that could be part of a symbol, as U+0338 is of ≠, is ignored before an
  answer's first letter, or a number's first letter or digit. Otherwise rules 8 and 17 would fail
  for a = typed before it. Anywhere else, a mark that isn't part of a symbol is kept.
- Three symbols are blank: U+2800, U+FFFC and U+1D159. In a number they part two digits, as every
  symbol does. For all else, they're invisible.
- Subscriber numbers match whatever their case, spaces, encoding or script of digits. Punctuation
  and symbols only matter between digits, and a plain number's leading zeros are dropped. They're
  printed in that form.
- Headings, clue labels, `withdrawn` and `--contest` match whatever their case, encoding or
  invisible characters, but spaces inside them count. A contest's folder has to be named exactly as
  contests.csv stores it.
- The roll's last name for a number is used whichever period its row is for, and a row with no name
  doesn't erase it. If the roll gives none, a subscriber's name is the first in their counted
  entries, and the standings use the latest contest that gives one.
- A mistake in any file, such as the wrong number of cells, stops the run with no results. So does
  an entry with no number, if there's no roll. Empty rows are skipped.
- A row with nothing but an answer to a withdrawn clue isn't empty. It's an entry with no number, so
  with a roll it's counted in `Set aside` and listed by `uncounted`. It changes no result.
- An entry that has lost its Tamil stops the run even if it's over the limit or set aside.
- The key's answers and spellings must be in Tamil script, without the punctuation and symbols that
  are ignored in entries. The answers must also be whole letters, with no numeral or stray sign. A
  withdrawn clue needs no answer. `withdrawn` is yes or ஆம், or else no, இல்லை or empty.
- Equal season totals share a rank, and all who share the last rank shown are listed. The standings
  cut a subscriber number short at 40 columns. The list of winners always has all of it.
- Wrong answers are counted by people, from one contest's counted entries. Someone is fooled if any
  of their entries is wrong, and blank if all of them leave the clue empty. Withdrawn clues are left
  out.
- The lists of winners and uncounted entries have no ' before a subscriber number, and no byte-order
  mark. For a spreadsheet, import them as UTF-8, with that column as text.
- A prize that rounds down to nothing isn't in the list of winners.
- Nothing is saved between runs, so correcting an earlier contest changes what it carries over.
