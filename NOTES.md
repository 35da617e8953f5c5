# Notes

## Rules that must always hold
1. With the same seed, and any walkovers and rulings, I get exactly the counts of a plain version that plays one season at a time and sorts its table normally.
2. A played result, a walkover or a ruling never changes, and counts exactly once in every simulated season. A walkover or a ruling never changes the odds of a remaining match.
3. Every simulated season gives each club its own place.
4. Every simulated season promotes exactly the allowed number of clubs, and never a barred one.
5. Whatever the walkovers and rulings, neither the report nor the message tells me that we can't go up while we still can, or that we're up while we can still miss out. A message that says we're up or out also says exactly how many of our matches the file has left.
6. In the report and in the message, a figure that rests on few results, or on few simulated seasons, is flagged. `few results` is raised in exactly the cases that README.md gives.
7. The `--club` message's chances come from the same simulated seasons as the report's, given the same files and options.
8. Respelling a club's later rows, in the ways that README.md gives, changes nothing in the answer.
9. Characters that I can't see in a heading change nothing in the answer. If the heading has quotes, that means inside them: white space or an invisible character outside them is refused, as for any cell.
10. A match with the same home club, away club and date never counts twice.
11. No match, ruling or option that I gave is silently dropped.

## Other rules
Reading the files:
- Any of Unicode's white space, such as a no-break space, counts as a space at either end of a date, and a date with nothing else is no date.
- A line break inside quotes is an LF, a CR or both. A quote that's never closed gets the same message as any other that takes in the next row, unless nothing follows its line: then it's `a quote isn't closed`.
- A played score above 99 is refused.
- A file with more than 21,691,754 matches, counting walkovers, is refused, since a club's goals have to fit in 32 bits.
- A rulings file whose first row doesn't name both columns is refused with 1, even if it's empty or has no other row, since a lone ruling would otherwise pass for a header and be lost.
- `--rulings -` reads standard input, and exits with 2 if the matches come from there too.
- A `--club` with nothing visible is no club's name.

Errors:
- Only the first mistake is named, in this order: the match file's first bad row, the rulings file's, too many promotions, and a `--club` that's no club's name. If a repeated match has a mistake of its own, such as half a score, that's the one that's named.
- An error in the rulings file's rows begins `rulings line N:`. One in the match file's begins `line N:`, except that bad CSV or a missing column ends with `on line N`.

The output:
- The report never shows a simulated chance as 0% or 100%, but as `<0.1%` or `>99.9%`.
- A match that didn't move a club's chance at all isn't listed for it.
- In the printed table, clubs that are level are in the order that the file first names them. That order also settles equal lots, which happen about once in four billion ties.
- `--counts` numbers the remaining matches from 1 in the file's order, and puts a ' before a name that a spreadsheet would run as a formula or change as a number, such as 007. One that looks like a date, such as 1 May, is left as it is.
- Reordering the file's rows changes which random numbers each match gets, so the counts change as they would with another seed.
