# Notes

## Open questions
- Should a league's own rules be settings? The program gives three points for a win and one for a draw, and knows nothing of points deductions, head-to-head tie-breaks or play-offs. SPEC.md names none of them, but a league that has them gets odds for slightly different rules.

## Rules that must always hold
1. With the same seed, I get exactly the counts of a plain version that plays one season at a time and sorts its table normally.
2. A result that's already been played never changes, and counts in every simulated season.
3. Every simulated season gives each club its own place.
4. Every simulated season promotes exactly the allowed number of clubs.
5. I'm never told that we can't go up while we still can, or that we're up while we can still miss out.
6. A figure that rests on few results, or on few simulated seasons, is flagged.
7. Respelling a club's later rows, in the ways that README.md gives, changes nothing in the answer.
8. A match with the same home club, away club and date never counts twice.
9. `few results` is raised in exactly the cases that README.md gives.

## Other rules
- Any of Unicode's white space, such as a no-break space, counts as a space at the end of a date, and a date with nothing else is no date. An invisible character makes it another date.
- A file is refused at its first bad row. If a repeat has a mistake of its own, such as half a score, that's the one that's named.
- A line break inside quotes is refused if its row has a whole row's commas on each side of it, since stray quotes or ditto marks may be hiding a match there. A long note with a line break and many commas is refused too.
- A played score above 99 is refused, and never cut down to the cap.
- A file with more than 21,691,754 matches is refused, since a club's goals have to fit in 32 bits.
- A simulated chance is never shown as 0% or 100%, but as `<0.1%` or `>99.9%`. An outcome that never came up is shown as `-`.
- A match that didn't move a club's chance at all isn't listed for it.
- In the printed table, clubs that are level are in the order that the file first names them. That order also settles equal lots, which happen about once in four billion ties.
- `--counts` numbers the remaining matches from 1 in the file's order, and puts a ' before a name that a spreadsheet would run as a formula or change as a number, such as 007. One that looks like a date, such as 1 May, is left as it is.
- Reordering the file's rows changes which random numbers each match gets, so the counts change as they would with another seed.
