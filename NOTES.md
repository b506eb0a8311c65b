# Notes

## Open questions for the owner
- **Does a partly right answer earn marks?** The spec marks "by whole Tamil letters", so it does: a
  mark for each letter in its right place, as in the squares of a grid. A dropped letter therefore
  also costs the letters that it shifts.
- **Can a subscriber win twice in one contest?** Taken as no. Their best entry is their score, and
  "equal scores receive equal prizes" compares subscribers.
- **What if a small lower tier would pay more per person than a crowded higher one?** Its prize is
  held down to the higher tier's, and the rest carries over.
- **Which entries count when someone sends too many?** The earliest. Nobody is disqualified.
- **Are look-alikes the same letter?** Taken as no: கெள typed for கௌ, or ா் for ர், has a different
  vowel sign. The editor can list one as an allowed spelling.

## Rules that must always hold
1. However my keyboard stores a letter, it scores the same.
2. A different vowel sign makes a different letter, and a wrong answer never earns full marks.
3. Nobody has more entries counted than the limit, and nobody loses an entry that's within it.
4. Equal scores receive equal prizes, and nobody who scored less than me is paid more.
5. The prizes and the carryover add up to the fund, in whole rupees.
6. A withdrawn clue is withdrawn for everyone: what anyone wrote for it changes nothing.
