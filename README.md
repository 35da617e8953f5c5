# League Promotion Odds

Can we still go up, and which game should we worry about? This command reads an amateur league's results and remaining matches, plays out the season many times, and shows each club its chance of promotion and the matches that move that chance most.

    stet build
    tmp/main samples/half-season.csv --promoted 3

The report has the table, and then each club's key matches. Here is a part of each:

    Club                 Played   GD  Points  Likely place  Promotion
    Larkfield                19  +20      42           1-3      95.2%
    Cinder Lane              19  +18      35           1-5      68.4%
    Fenwick Albion           19   -5      25          9-16      <0.1%  ! few seasons

    Cinder Lane: 68.4%                                     Swing  Home win   Draw  Away win
      Cinder Lane v Marsh End (2027-04-03)                   8.6     76.3%  64.3%     55.5%

| Option | Meaning |
|-|-|
| `--promoted N` | How many clubs go up. This is required. |
| `--rulings FILE` | One CSV file with all the points rulings and barred clubs |
| `--walkover-goals N` | The winner's goals in every walkover, from 0 to 99 (0) |
| `--matches N` | How many matches to show for each club (3) |
| `--seasons N` | How many times to play out the season (200,000) |
| `--seed N` | The same seed and files give the same answer, on any number of cores (1) |
| `--club NAME` | Print a short message for that club's group chat, in place of the report |
| `--counts` | Print the exact counts as CSV: each match's outcomes, each club's places, and its promotions, in all and with each outcome |
| `--plain` | Use the plain version, which plays one season at a time and sorts its table |

It exits with 1 for a mistake in either file (such as not being UTF-8), more promotions than clubs that may go up or a `--club` that isn't in any match, 2 for a wrong option, one that's given twice (even with the same value), `--club` with `--counts` or a file that can't be read, and 3 if output was lost. A closed pipe, as with `| head`, ends it quietly with 141.

## A message for one club
`--club "Cinder Lane"` prints a message to paste into a chat. Any spelling that's the same club will do. Its chances come from the same simulated seasons as the report's. `--matches` has no effect on it, and the other options work as they do for the report.

    Cinder Lane: 68% to go up.
    Next: home to Redbrook Rangers (2027-01-09). 74% with a win, 64% with a draw, 56% with a loss.

The next match is the club's first in the file that's still to play, and a club with none gets no `Next:` line. A win and a loss are the club's own, wherever it plays. Chances are rounded to the nearest whole percent, with halves going up, but one that would be 0% or 100% is shown as `<1%` or `>99%`. An outcome that never came up has `-`, as it does in the report.

A line whose figures rest on thin evidence ends with `few results`, `few seasons` or both, in the same cases as the report's row for that club or that match (see below):

    Saltley Arms: <1% to go up. ! few seasons

It never says `may be noise`, since it shows no swing. Where the report says `certain`, `out` or `barred`, the message is one of these lines, with no flag:

    Larkfield: certain to go up, with 1 match left.
    Ash Vale: out of the race, with 2 matches left.
    Birch: out of the race, with no matches left.
    Cedar Reserves: barred from going up.

The number is the club's own matches that are still to play in the file. If the club really has more, fixtures are missing from the file, and the message may be wrong.

## The file
It's UTF-8 CSV with a header and then a row for each match, or `-` for standard input. **Every remaining match must be there,** with both scores empty, since the season is taken to end with the file's matches. The date is an optional label, and other columns are ignored.

    date,home,away,home_goals,away_goals
    1 May,Ash,Birch,2,0
    8 May,Birch,Ash,,
    15 May,Ash,Cedar,W,L

**Headings** may have any capitals. White space at either end is ignored, and so are characters that don't show, as in names. Two headings that are then alike are refused, unless they're empty.

**A row is one line.** Commas and doubled quotes may go inside quotes, but a line break there is refused, in any column or in the header, since stray quotes or ditto marks could be hiding a match. So a note of two lines is refused too:

    promotion-odds: line 3: a quote seems to take in the next row; remove it, or the line break inside it

**A walkover** has `W` for the winner's score and `L` for the loser's, in upper or lower case. Either beside anything else is refused. It counts as played, with three points for the winner and a score of 0–0, or N–0 with `--walkover-goals N`. It isn't a result, so it's left out of the strengths, the league's scoring rates and the 8 results that `few results` asks for.

**Names** are one club, shown as it was first spelled, when they differ only in any of these:
- case, or whether an accented letter is typed as one character or two;
- i, I, ı and İ, which are all one letter, so `KASIMPAŞA` is `Kasımpaşa`. The limit is that `Kır` and `Kir` are one club too;
- characters that don't show (Unicode's default ignorable ones, such as a zero-width space or a soft hyphen), which count as if they weren't there;
- white space at either end, or its kind or amount between words;
- ' against ‘ or ’.

Any other spelling is another club, so `AshVale` isn't `Ash Vale`. A name with nothing visible is refused as missing, and a match between two spellings of one club as a club playing itself.

**A repeated match is refused.** That's a row with the same home club, away club and date as an earlier one, with or without scores, so put a result in its fixture's own row. The first repeat is named, and no report or counts are printed:

    promotion-odds: line 5: this match is also on line 4; remove one, or give them different dates

Catching repeats needs the heading `date`, since `match date` or any other is just a column to ignore. A row with no date is always another match, so a repeat with no date isn't caught. Nor is a repeat under another date, as when a postponed match's old row is left in. Dates are compared as typed, apart from spaces at either end, so `1 May` and `1 may` are two dates, and an invisible character makes another. For a double-header, give each match its own label:

    1 May,Ash,Birch,2,0
    1 May (2),Ash,Birch,1,1

## Rulings
`--rulings` names a second CSV file, which is read as the first is. It has the columns `club` and `ruling`, and others are ignored. Any spelling that's the same club will do, and a header alone means no rulings.

    club,ruling
    Ash Vale,-6
    Birch,+1
    Cedar Reserves,barred

**A whole number** adds points or takes them away. A club's numbers add up, and its points may go below zero. The adjusted points are used everywhere, and strengths don't change. A line under the table has each club whose total isn't zero:

    Points include rulings: Birch +1, Ash Vale -6.

**`barred`,** however it's capitalized, means that the club can't go up, so its promotion passes down to the next club that may. It still plays its matches, keeps its place, counts as a rival for `few results`, and may have points rulings too. Its Promotion cell says `barred`, and it has no key matches, though its matches can be key for others.

A club that's in no match, any other ruling, and a number or a club's running total outside -999 to 999 are refused. The first bad row is named, and no report or counts are printed:

    promotion-odds: rulings line 3: this club isn't in any match; check its spelling

## How it works
- **Strengths.** A side's mean score is the league's home or away rate, times its attack, times its opponent's leakiness. These are fitted to the results, with four imaginary average matches added for each club. They stay fixed for the rest of the season, so the odds know nothing of form or injuries.
- **Scores** are independent Poisson draws, capped at 99.
- **The table.** A win is 3 points and a draw 1. Ties go to goal difference, then goals scored, then a drawing of lots in each season. The highest `--promoted` clubs that aren't barred go up. Three points for a win and the tie-breaks stay fixed, and there are no play-offs.
- **`certain` and `out`** come from arithmetic, and never from the simulation. It compares a club with one rival at a time, among those that aren't barred, so a club may show `<0.1%` for a while after it's really out. The likely place leaves out the best and the worst tenth of the seasons.
- **A match's swing** is how many percentage points the club's chance moves, on average, once the match's outcome is known. Rivals' matches count too.
- **Thin evidence** gets a `!`. `few results`: while there are matches to play, the club or a side in the match has fewer than 8 results, or the club or a rival has a match left in which either side has. A rival is any club that could yet finish on either side of it, going by the points that are left: each can still reach the other's present total. `few seasons`: the club went up, or missed out, in fewer than 100 seasons, or an outcome came up in fewer than 1,000. `may be noise`: the swing fails a chi-squared test at 1%, allowing for the number of matches. `certain`, `out` and `barred` are never in doubt, so a flag beside one says `(likely place)`: the place rests on few results, or the run had fewer than 200 seasons.

## Speed
src/batch.stet plays 64 seasons side by side in vector lanes, on all cores.
- **Scores.** It works out only the top 14 bits of each random number, in 16-bit lanes, and looks the goals up in a small chart. About one draw in 300 is too close to call that way, and is redone exactly.
- **The table** has a byte for each season, and is ranked by masked comparisons of every pair of clubs. Lots are drawn only when clubs are level. A league whose points, goals or places don't fit in a byte gets 32-bit lanes instead, and the same answers. So does one in which a club's points are below zero, and the sample then takes two to three times as long.
- **Counting** uses a bit for each season, and skips seasons in which a club didn't go up.

The usual 200,000 finishes to the sample, a made-up, half-played season of twenty clubs, take about 0.01 s, or 3 s with `--plain`. These times are for 50,000,000, on a shared Intel Xeon while it was busy. When it was quiet, the first was under 1.2 s.

| Version | Time | Memory |
|-|-:|-:|
| AVX-512, four cores | 1.8 s | 3.1 MB |
| AVX-512, one core | 5.3 s | 2.8 MB |
| AVX2, four cores | 8.1 s | 3.3 MB |

Memory grows with clubs times remaining matches times cores. On four cores, 200,000 finishes to a half-played league of 100 clubs take 0.5 s and 40 MB, and with 300 clubs, 7 s and 0.8 GB.

Rows with dates are remembered while the file is read, to catch repeats. That only shows in a huge file: the longest allowed takes 45 s and 2.8 GB if every row has a date, and 1.4 GB if none has.

## What's proved, and what's tested
The proofs take the league and its rulings as they were read, and each remaining match's odds, on trust. So if a fixture is missing from the file, or one club is read as two, even `certain` and `out` can be wrong. They also stop short of the printed page: that each figure, word and flag appears on the right row is only tested.

src/model.stet, src/ranking.stet and src/promotion.stet say what a run has to count, src/rules.stet draws the rules from that, and src/proofs/ has the steps for the vector code.

Proved of both the usual vector version and `--plain`, for every league, seed and number of seasons, with any walkovers and rulings:
- **The counts are the same.** Wherever the plain version gives an answer, the vector version gives exactly that one, on any number of cores, and doesn't panic or hang. That covers every shortcut under Speed. `--plain` never runs the vector version. Running out of memory isn't covered.
- **Played results count.** Every simulated season's table has the points and the goals of every played result, as it was, and of one result for each remaining match.
- **Walkovers and points rulings count exactly once.** That table also has each walkover's points and goals, and each club's total from rulings, and nothing else.
- **Each club has its own place** in every season, by points, then goal difference, then goals scored, then lots.
- **Exactly the allowed number go up** in every season, and they're the highest that aren't barred. The command never simulates a league in which too few may go up.
- **A barred club never goes up.**

Proved of the report:
- **`certain` and `out` are never wrong,** whatever the remaining scores and lots, and no simulated season goes against them. That a settled club gets one of these words at all, and not a percentage, is only tested.
- **A club's chance is `barred`** exactly when the club is.
- **Thin evidence is found.** A club's chance and a key match are judged to rest on `few results` or `few seasons` in exactly the cases under How it works.
- **A club's row is flagged.** It says `few results` in exactly those cases. It has some flag if its chance rests on few seasons, or if there are matches to play and the run had fewer than 200 seasons. That the flag then says `few seasons` is only tested.
- **No guess is hidden.** If a club's row has no flag, then no remaining match of a side with fewer than 8 results can change its place, or whether it goes up. The same holds if one of its key matches has no `few results`.

Proved of the parts of a club's message, though putting them together is only tested:
- **Its words for `certain`, `out` and `barred`** are chosen exactly when the report's are.
- **`certain` and `out` give the club's number of matches left,** among those that were read from the file.
- **A chance is rounded** as described above, and never to 0% or 100%. That each is worked out from the right counts is only tested.
- **The next match** is the club's first that's still to play. There's one exactly when the club has a match left and isn't `certain`, `out` or `barred`.
- **Thin evidence is flagged.** The club's chance has a flag exactly when it rests on few results or few seasons. For the `Next:` line, it's only proved that it never ends in a full stop when the evidence is thin. That a flag is what follows, that it has no needless one, and the words of both lines' flags are only tested.

Checked on every run, which stops if one fails:
- The league is within the limit on matches, and each match is between two different clubs of its own.
- Each side's score thresholds are in order, and stop at the cap.

Only tested:
- Reading the files and the options, and passing them on. That includes which names are one club, which headings are alike, refusing a repeated match or a line break inside quotes, and adding up a club's rulings, which are all tried on generated files. Refusing a repeat is tried for every option in the table above. slow/most_matches.sh tries the real limit on matches, and the gate a lower one.
- The strengths, that the thresholds are Poisson's, and that the dice are xoshiro128++ with a stream for each season. Both versions share these, so a mistake there would leave their counts equal.
- That no walkover or ruling changes the odds of a remaining match, which is tried on generated leagues and on the sample.
- That Poisson odds always have a chart for looking up goals. Odds with none would go to the plain version, which is right but slow.
- The swings, the likely places, the percentages, `may be noise`, the flag on a place that goes to lots when the season is over, and the text of the report and of `--counts`.
- That `--club` finds the right club, and that its message comes from the same seasons as the report. The message is compared with a simple model on generated leagues, and with `--counts` on the sample.
- That the built program's vector instructions do what the proved code says. The scripts in test/ compare it with `--plain` on all 200,000 seasons of the sample, and on unusual leagues, with and without rulings. Run them with `stet test --thorough --scripts`, since without `--thorough` they get a development build, which is too slow for their time limits.
