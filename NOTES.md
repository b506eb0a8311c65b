# Notes

## Rules that must always hold
1. However my keyboard stores a letter, it scores the same.
2. A different vowel sign makes a different letter, and a wrong answer never earns full marks.
3. A symbol from outside the Tamil block, typed before or after my answer, never changes its marks.
   No symbol or punctuation before or after my number makes me another subscriber.
4. Nobody has more entries counted than the limit, and nobody loses an entry that's within it,
   unless the roll sets it aside. Every entry is either counted, or listed once by `uncounted`, and
   never both.
5. With a roll, nobody is paid or scores in a contest unless they were subscribed on its date.
   Prizes, carryover, standings and wrong answers are just what they'd be if the entries set aside
   had never been sent.
6. A withdrawn clue is withdrawn for everyone: what anyone wrote for it changes nothing. Damage to
   the file still stops the run, even in that clue's column.
7. Equal scores receive equal prizes, and nobody who scored less than me is paid more.
8. The prizes and the carryover add up to the fund, in whole rupees. Neither is ever negative.
9. Every prize is a multiple of its contest's `round_to`, and rounding moves it by less than that.
10. If a run without `--contest` gives results, every folder of entries directly inside the season's
    is a listed contest.
11. If a run gives results, no file that it read has a zero byte.
12. If a run gives results, two stray quotes in one column have cost nobody their entry, unless the
    rows also lack cells, or the stray quotes pair with other cells' own quotes.

## Other rules
These are the rules that neither SPEC.md nor README.md gives.

### Letters and characters
- Look-alikes differ: கெள typed for கௌ, or ா் for ர், has a different vowel sign. The editor can
  list one as an allowed spelling.
- க்ஷ with any sign is one letter, even where a reader's space or a non-joiner parts it. So is ஸ்ரீ,
  which is the same letter as ஶ்ரீ.
- Control and formatting characters count as invisible. So do the three blank symbols, U+2800,
  U+FFFC and U+1D159, except that in a number they part two digits, as every symbol does.
- A stray stroke or accent that could be part of a symbol, as U+0338 is of ≠, is ignored before an
  answer's first letter, or a number's first letter or digit. Otherwise rule 3 would fail for a =
  typed before it. Anywhere else, a mark that isn't part of a symbol is kept.

### Subscribers
- Numbers match whatever their case, spaces, invisible characters, encoding or script of digits.
  They're printed as they're matched, so `s-௧` is printed as S1 and `042` as 42.
- A number that's nothing but punctuation, symbols or invisible characters is no number. `marks`
  can't be asked about such entries, so only `uncounted` shows them.
- The roll's last name for a number is used whichever period its row is for, and a row with no name
  doesn't erase it. If the roll gives none, a subscriber's name is the first in their counted
  entries, and the standings use the latest contest that gives one.

### The files
- A row with the wrong number of cells stops the run. So does an entry with no number, if there's no
  roll, and one that has lost its Tamil, even if it's over the limit.
- A zero byte is reported before any other mistake in its file, unless what comes before it isn't
  UTF-8.
- Empty rows are skipped. A row with nothing but an answer to a withdrawn clue isn't empty, but is
  an entry with no number.
- Headings, clue labels, `withdrawn` and `--contest` match whatever their case, encoding or
  invisible characters, but spaces inside them count. A contest's folder has to be named exactly as
  contests.csv stores it.
- A fund and a `round_to` are written in ASCII digits, with no ₹, comma or invisible character, and
  are below 2^63. `round_to` may be more than the fund.
- A date has ASCII digits, and nothing but spaces around it. One with an invisible character is
  refused, even if the cell looks empty.
- With a roll, even the contests after the one that `--contest` names need their dates. The dates
  needn't be in order or differ, and contests are still played as they're listed.
- The key's answers and spellings must be in Tamil script, without the punctuation that's ignored in
  entries. The answers must also be whole letters, with no numeral or stray sign. A withdrawn clue
  needs no answer. `withdrawn` is yes or ஆம், or else no, இல்லை or empty.

### The results
- Nothing is saved between runs, so correcting an earlier contest changes what it carries over.
- All who share the last rank that's shown are listed. The standings cut a subscriber number short
  at 40 columns, but the list of winners always has all of it.
- Wrong answers are counted by people, from one contest's counted entries. Someone is fooled if any
  of their entries is wrong, and blank if all of them leave the clue empty.
- The lists of winners and uncounted entries have no ' before a subscriber number, and no byte-order
  mark.
