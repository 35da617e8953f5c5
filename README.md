# League Promotion Odds

Can we still go up, and which game should we worry about? This command reads an amateur league's results and remaining matches, and plays out the rest of the season 200,000 times. It shows each club its chance of promotion, and the matches that move that chance most.

## Run it
`stet build` writes the program to tmp/main. Give it a CSV file with a row for each match, and say how many clubs go up. **Every remaining match must be in the file,** with both scores empty.

```console
$ cat samples/small-league.csv
date,home,away,home_goals,away_goals
1 May,Ash,Birch,2,0
1 May,Cedar,Damson,1,1
8 May,Birch,Cedar,0,3
8 May,Damson,Ash,1,2
15 May,Ash,Cedar,,
15 May,Birch,Damson,,
$ tmp/main samples/small-league.csv --promoted 1 --matches 1
4 matches played, 2 to play, 1 of 4 clubs to go up. Seasons simulated: 200,000 (seed 1).

Club    Played  GD  Points  Likely place  Promotion
Ash          2  +3       6           1-2      60.4%  ! few results
Cedar        2  +3       4           1-2      39.6%  ! few results
Damson       2  -1       1           3-4        out  ! few results (likely place)
Birch        2  -5       0           3-4        out  ! few results (likely place)

The matches that matter most. Swing is how many percentage points the result should move the
club's chance. After it comes that chance if the match is a home win, a draw or an away win.

Ash: 60.4%              Swing  Home win    Draw  Away win
  Ash v Cedar (15 May)   47.8    >99.9%  >99.9%     <0.1%  ! few results

Cedar: 39.6%            Swing  Home win    Draw  Away win
  Ash v Cedar (15 May)   47.8     <0.1%   <0.1%    >99.9%  ! few results

! marks thin evidence:
  few results: it rests on a club with under 8 results, whose strength is a guess.
```

The likely place leaves out the best and the worst tenth of the seasons. `certain` and `out` come from arithmetic, and never from the simulation. A `!` warns that a figure rests on thin evidence.

samples/half-season.csv is a made-up, half-played season of twenty clubs. With `--club`, you get a short message for one club's group chat in place of the report:

```console
$ tmp/main samples/half-season.csv --promoted 3 --club "Cinder Lane"
Cinder Lane: 68% to go up.
Next: home to Redbrook Rangers (2027-01-09). 74% with a win, 64% with a draw, 56% with a loss.
```

## What's proved, and what's only tested
In short, it's proved that the seasons are counted correctly, that `certain` and `out` are never wrong, and that thin evidence is found. The proofs take the files as they were read, and each match's odds, on trust, and stop short of the printed page. So if a fixture is missing from the file, or one club is read as two, even `certain` and `out` can be wrong.

### Proved
The simulation has a fast vector version, and a plain one (`--plain`) that plays one season at a time. These hold for both, with any league, walkovers, rulings, seed and number of seasons:
- **The counts are the same.** Wherever the plain version gives an answer, the vector version gives exactly that one, on any number of cores, and doesn't panic or hang unless memory runs out. `--plain` never runs the vector version.
- **Everything counts exactly once.** Each season's table has every played result as it was, every walkover, each club's total from rulings, one result for each remaining match, and nothing else.
- **Each club has its own place,** by points, then goal difference, then goals scored, then lots.
- **Exactly the allowed number go up.** They're the highest clubs that aren't barred, so a barred club never does. A league in which too few may go up is never simulated.

These hold for the report:
- **`certain` and `out` are never wrong,** whatever the remaining scores and lots, and no simulated season goes against them. A chance is `barred` exactly when the club is.
- **Thin evidence is found.** A chance or a key match is judged to rest on `few results` or `few seasons` in exactly the cases under [Thin evidence](#thin-evidence).
- **A club's row is flagged.** It says `few results` in exactly those cases. It has some flag if its chance rests on few seasons, or if there are matches to play and the run had fewer than 200 seasons.
- **No guess is hidden.** If a club's row has no flag, or one of its key matches has no `few results`, then no remaining match of a side with fewer than 8 results can change its place, or whether it goes up.

These hold for the parts of a club's message:
- **It says certain, out or barred** exactly when the report does. The first two give the number of the club's matches that the file has left.
- **A chance is rounded** to the nearest whole percent, with halves going up, and never to 0% or 100%.
- **The next match** is the club's first that's still to play. There's one exactly when the club has a match left and isn't certain, out or barred.
- **Thin evidence shows.** The club's chance has a flag exactly when its evidence is thin, and the `Next:` line never ends in a full stop when its own is.

### Checked on every run
A run stops unless the league is within the limit on matches, each match is between two different clubs of its own, and each side's score thresholds are in order and stop at the cap.

### Only tested
Tests check these, but no proof covers them:
- **The input** is read and passed on correctly. That covers the options, names, headings, quotes and repeated matches, adding up a club's rulings, and finding the club for `--club`.
- **The odds** are right: the strengths are fitted as described, no walkover or ruling changes them, the scores are Poisson's, and the dice are xoshiro128++ with a stream for each season. Both versions share these, so a mistake there would leave their counts equal.
- **The report's other figures** are right: the percentages, the likely places, the swings and `may be noise`. A settled club gets `certain` or `out` at all, and not a percentage. A row with few seasons says so in those words, and a place that goes to lots when the season is over is flagged.
- **The page** has each figure, word and flag on the right row, in the report and in `--counts`.
- **The message** is put together from its parts, with the right counts from the same seasons as the report. Its flags have the right words, and the `Next:` line has one just when it needs one.
- **The built program's vector instructions** do what the proved code says, and Poisson odds never send a run to the slow plain version.

src/model.stet, src/ranking.stet and src/promotion.stet say what a run has to count, and src/rules.stet draws the rules from that. To check it all, run `stet prove --thorough` and then `stet test --thorough --scripts`. The scripts' time limits need `--thorough`. The tests use a low limit on matches, and slow/most_matches.sh tries the real one.

## Options
| Option | Meaning |
|-|-|
| `--promoted N` | How many clubs go up. This is required. |
| `--rulings FILE` | One CSV file with all the points rulings and barred clubs |
| `--walkover-goals N` | The winner's goals in every walkover, from 0 to 99 (0) |
| `--matches N` | How many matches the report shows for each club (3). It has no effect with `--club`. |
| `--seasons N` | How many times to play out the season (200,000) |
| `--seed N` | The same seed and files give the same answer, on any number of cores (1) |
| `--club NAME` | Print that club's message, in place of the report |
| `--counts` | Print the exact counts as CSV: each match's outcomes, each club's places, and its promotions, in all and with each outcome |
| `--plain` | Use the plain version, which gives the same answer more slowly |

A mistake is named on standard error, and no report or counts are printed.

| Exit code | Cause |
|-|-|
| 1 | A mistake in either file (such as not being UTF-8), more promotions than clubs that may go up, or a `--club` that isn't in any match |
| 2 | A wrong option, one that's given twice (even with the same value), `--club` with `--counts`, or a file that can't be read |
| 3 | Output was lost |
| 141 | The pipe was closed, as by `head`, which ends it quietly |

## The match file
The file is UTF-8 CSV, and `-` reads it from standard input. The date is an optional label, and columns that the example doesn't have are ignored.

**Headings** may have any capitals. White space at either end is ignored, and so are characters that don't show. Two headings that are then alike are refused, unless they're empty.

**A row is one line.** Commas and doubled quotes may go inside quotes. A line break there is refused, even in a note or a heading, since stray quotes or ditto marks could be hiding a match.

**A walkover** has `W` for the winner's score and `L` for the loser's, in upper or lower case. Either beside anything else is refused. It counts as played, with three points for the winner and a score of 0–0, or N–0 with `--walkover-goals N`. It isn't a result, so it's left out of the strengths, the league's scoring rates and the 8 results that `few results` asks for.

**Names** are one club, in the file, the rulings and `--club`, when they differ only in these ways. The club is shown as it was first spelled.
- Case, or whether an accented letter is typed as one character or two
- i, I, ı and İ, so `KASIMPAŞA` is `Kasımpaşa`, but `Kır` and `Kir` are one club too
- Characters that don't show (Unicode's default ignorable ones, such as a zero-width space or a soft hyphen)
- White space at either end, or its kind or amount between words
- ' against ‘ or ’

A name with nothing visible is refused, and so is a match between two spellings of one club.

**A repeated match is refused.** That's a row with the same home club, away club and date as an earlier one, with or without scores, so put a result in its fixture's own row. For a double-header, give each match its own label, such as `1 May` and `1 May (2)`.

## Rulings
`--rulings` names a second CSV file, which is read as the first is. It has the columns `club` and `ruling`, and a header alone means no rulings.

```console
$ cat samples/rulings.csv
club,ruling
Cinder Lane,-6
Larkfield,barred
$ tmp/main samples/half-season.csv --promoted 3 --rulings samples/rulings.csv --club "Cinder Lane"
Cinder Lane: 50% to go up.
Next: home to Redbrook Rangers (2027-01-09). 57% with a win, 44% with a draw, 36% with a loss.
```

**A whole number** adds points or takes them away. A club's numbers add up, and its points may go below zero. The adjusted points are used everywhere, and a line under the report's table lists each club whose total isn't zero.

**`barred`,** however it's capitalized, means that the club can't go up, so its promotion passes down to the next club that may. It still plays its matches, keeps its place, counts as a rival for `few results`, and may have points rulings too. The report says `barred` in place of its chance. It has no key matches, though its matches can be key for others.

A club that's in no match, any other ruling, and a number or a club's running total outside -999 to 999 are refused.

## What it doesn't notice
Each of these can give a misleading answer with no warning:
- **A missing fixture** is never played, since the season is taken to end with the file's matches.
- **A fixture that's filled in as `0,0`** counts as a draw that's been played.
- **A bye** counts as a match that can be won, against a club called `BYE`, so leave it out.
- **Two divisions in one file** are ranked as one league, so give each its own file.
- **A misspelled name** is another club, so `AshVale` isn't `Ash Vale`.
- **A repeat counts twice** if it has no date, if home and away are swapped, or if it has another date, as when a postponed match's old row is left in. Dates are compared as typed, apart from spaces at either end, so `1 may` isn't `1 May`, and an invisible character makes another date. Only a column headed `date` has dates, and not one such as `match date`.
- **A points ruling that's entered twice** counts twice.

Two other faults are only in how a name looks. If a club's first spelling has a left-to-right mark (U+200E), it prints as U+FFFD in the lines that begin `Points include rulings` and `No match moved`. A control character, or the U+202A and U+202C that pasting can put around a name, prints as U+FFFD throughout the report and the message.

## A club's message
The next match is the club's first in the file that's still to play, whatever its date, and a club with none gets no `Next:` line. A win and a loss are the club's own, wherever it plays. A chance that would round to 0% or 100% is shown as `<1%` or `>99%`. An outcome that never came up has `-`, as it does in the report.

A line ends with `few results`, `few seasons` or both in the same cases as the report's row for that club or that match. It never says `may be noise`, since it shows no swing.

Where the report says `certain`, `out` or `barred`, the message is one line with no flag:

```console
$ tmp/main samples/half-season.csv --promoted 3 --rulings samples/rulings.csv --club Larkfield
Larkfield: barred from going up.
$ tmp/main samples/small-league.csv --promoted 1 --club Birch
Birch: out of the race, with 1 match left.
$ tmp/main samples/small-league.csv --promoted 2 --club Ash
Ash: certain to go up, with 1 match left.
```

The number is the club's own matches that are still to play in the file. If the club really has more, fixtures are missing, and the message may be wrong.

## How it works
- **A side's mean score** is the league's home or away rate, times its attack, times its opponent's leakiness. These strengths are fitted to the results, with four imaginary average matches added for each club. They stay fixed, so the odds know nothing of form or injuries.
- **Scores** are independent Poisson draws, capped at 99.
- **A win is 3 points** and a draw 1. Ties go to goal difference, then goals scored, then a drawing of lots in each season. These rules can't be changed, and there are no play-offs.
- **`certain` and `out`** compare a club with one rival at a time, among those that aren't barred. So a club may be told `<0.1%`, or `<1%` in its message, for a while after it's really out.
- **A match's swing** is how many percentage points the club's chance moves, on average, once the match's outcome is known. Rivals' matches count too.

### Thin evidence
- **`few results`** is raised, while there are matches to play, if the club or a side in the match has fewer than 8 results. It's also raised if the club or a rival has a match left in which either side has fewer than 8. Two clubs are rivals if each can still reach the other's present points.
- **`few seasons`** is raised if the club went up, or missed out, in fewer than 100 seasons, or if one of the match's outcomes came up in fewer than 1,000.
- **`may be noise`** is raised if a swing fails a chi-squared test at 1%, allowing for the number of matches.

`certain`, `out` and `barred` are never in doubt, so a flag beside one says `(likely place)`. It means that the place rests on few results, or that the run had fewer than 200 seasons.

### Speed
The vector version plays 64 seasons side by side, on all cores. The usual run of samples/half-season.csv takes about 0.01 s, or 3 s with `--plain`. On a busy, shared Intel Xeon, 50,000,000 seasons take about 3 MB, and 1.8 s on four cores with AVX-512, 5.3 s on one, and 8.1 s on four with AVX2. It takes two to three times as long if a club's points are below zero, or the table doesn't fit in bytes.

Memory grows with clubs times remaining matches times cores. On four cores, a half-played league of 100 clubs takes 0.5 s and 40 MB, and one of 300 takes 7 s and 0.8 GB. The longest allowed file takes 45 s and 2.8 GB if every row has a date, and 1.4 GB if none has.
