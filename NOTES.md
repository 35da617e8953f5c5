# Notes

## Open questions
- Should white space or an invisible character outside a heading's quotes be ignored too? Rule 15 could mean that, but quotes are to be read as they were. So it's ignored inside them, and outside them the file is refused, as it is for any cell.

## Rules that must always hold
1. With the same seed, I get exactly the counts of a plain version that plays one season at a time and sorts its table normally.
2. A result that's already been played never changes, and counts in every simulated season.
3. Every simulated season gives each club its own place.
4. Every simulated season promotes exactly the allowed number of clubs.
5. I'm never told that we can't go up while we still can, or that we're up while we can still miss out.
6. A figure that rests on few results, or on few simulated seasons, is flagged.
7. Respelling a club's later rows, in the ways that README.md gives, changes nothing in the answer.
8. A match with the same home club, away club and date never counts twice.
9. `few results` is raised in exactly the cases that README.md gives.
10. A barred club never goes up, and exactly the allowed number of others do, in every season.
11. A walkover or a ruling counts exactly once in every season, and never changes the odds of a remaining match.
12. The `--club` message's chances come from the same simulated seasons as the report's, given the same files and options.
13. A message that says we're up or out also says exactly how many of our matches the file has left.
14. No match, ruling or option that I gave is silently dropped.
15. Characters that I can't see in a heading change nothing in the answer.

Rules 1 and 5 hold with any walkovers, points rulings and barred clubs. Rules 5, 6 and 9 hold for the message too.

## Other rules
- Any of Unicode's white space, such as a no-break space, counts as a space at the end of a date, and a date with nothing else is no date. An invisible character makes it another date.
- A file is refused at its first bad row. If a repeat has a mistake of its own, such as half a score, that's the one that's named.
- A line break inside quotes is an LF, a CR or both. A quote that's never closed gets the same message as any other that takes in the next row, unless nothing follows its line: then it's `a quote isn't closed`.
- A played score above 99 is refused, and never cut down to the cap.
- A file with more than 21,691,754 matches, counting walkovers, is refused, since a club's goals have to fit in 32 bits.
- A rulings file whose first row doesn't name both columns is refused with 1, even if it's empty or has no other row, since a lone ruling would otherwise pass for a header and be lost. One that isn't UTF-8 exits with 1, as a match file does.
- `--rulings -` reads standard input, and exits with 2 if the matches come from there too.
- If both files have a mistake, the match file's is the one that's named.
- A simulated chance is never shown as 0% or 100%, but as `<0.1%` or `>99.9%`, and in the message as `<1%` or `>99%`. An outcome that never came up is shown as `-`.
- The message never says `may be noise`, since it shows no swing. Its `certain`, `out` and `barred` lines have no flag, since it shows no likely place.
- A mistake in either file, or too many promotions, is named ahead of a `--club` that's no club's name. A `--club` with nothing visible is no club's name.
- A match that didn't move a club's chance at all isn't listed for it.
- In the printed table, clubs that are level are in the order that the file first names them. That order also settles equal lots, which happen about once in four billion ties.
- `--counts` numbers the remaining matches from 1 in the file's order, and puts a ' before a name that a spreadsheet would run as a formula or change as a number, such as 007. One that looks like a date, such as 1 May, is left as it is.
- Reordering the file's rows changes which random numbers each match gets, so the counts change as they would with another seed.
