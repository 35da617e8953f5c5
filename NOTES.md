# Notes

## Open questions
- Should a league's own rules be settings? The program gives three points for a win and one for a draw, and knows nothing of points deductions, head-to-head tie-breaks or play-offs. SPEC.md names none of them, but a league that has them gets odds for slightly different rules.

## Rules that must always hold
1. With the same seed, I get exactly the counts of a plain version that plays one season at a time and sorts its table normally.
2. A result that's already been played never changes, and counts in every simulated season.
3. Every simulated season gives each club its own place.
4. Every simulated season promotes exactly the allowed number of clubs.
5. I'm never told that we can't go up while we still can, or that we're up while we can still miss out.
6. A figure that rests on few results, or on few simulated seasons, is flagged.
