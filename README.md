# League Promotion Odds

Can we still go up, and which game should we worry about? This command reads an amateur league's results and remaining matches, plays out the season many times, and shows each club its chance of promotion and the matches that move that chance most.

    stet build
    tmp/main samples/half-season.csv --promoted 3

The report has the table, and then each club's key matches. Here is a part of each:

    Club                 Played   GD  Points  Likely place  Promotion
    Larkfield                19  +20      42           1-3      95.2%
    Cinder Lane              19  +18      35           1-5      68.4%
    Fenwick Albion           19   -5      25          9-16      <0.1%  ! few seasons

    Cinder Lane: 68.4%                                     Swing  Home win   Draw  Away win
      Cinder Lane v Marsh End (2027-04-03)                   8.6     76.3%  64.3%     55.5%

| Option | Meaning |
|-|-|
| `--promoted N` | How many clubs go up. This is required. |
| `--matches N` | How many matches to show for each club (3) |
| `--seasons N` | How many times to play out the season (200,000) |
| `--seed N` | The same seed and file give the same answer, on any number of cores (1) |
| `--counts` | Print the exact counts as CSV: each match's outcomes, each club's places, and its promotions, in all and with each outcome |
| `--plain` | Use the plain version, which plays one season at a time and sorts its table |

It exits with 1 for a mistake in the file or more promotions than clubs, 2 for a wrong option or a file that can't be read, and 3 if output was lost.

## The file
It's UTF-8 CSV with a row for each match, or `-` for standard input. Leave both scores empty for a match that's still to play. The date is an optional label, and other columns are ignored.

    date,home,away,home_goals,away_goals
    1 May,Ash,Birch,2,0
    8 May,Birch,Ash,,

## How it works
- **Strengths.** A side's mean score is the league's home or away rate, times its attack, times its opponent's leakiness. These are fitted to the results, with four imaginary average matches added for each club. They stay fixed for the rest of the season, so the odds know nothing of form or injuries.
- **Scores** are independent Poisson draws, capped at 99.
- **The table.** A win is 3 points and a draw 1. Ties go to goal difference, then goals scored, then a drawing of lots in each season.
- **`certain` and `out`** come from arithmetic, and never from the simulation. It compares a club with one rival at a time, so a club may show `<0.1%` for a while after it's really out. The likely place leaves out the best and the worst tenth of the seasons.
- **A match's swing** is how many percentage points the club's chance moves, on average, once the match's outcome is known. Rivals' matches count too.
- **Thin evidence** gets a `!`. `few results`: the club, or a side in the match, has played fewer than 8. `few seasons`: the club went up, or missed out, in fewer than 100 seasons, or an outcome came up in fewer than 1,000. `may be noise`: the swing fails a chi-squared test at 1%, allowing for the number of matches. `certain` and `out` are never in doubt, so a flag beside one says `(likely place)`: the club has few results, or the run had fewer than 200 seasons.

## Speed
src/batch.stet plays 64 seasons side by side in vector lanes, on all cores.
- **Scores.** It works out only the top 14 bits of each random number, in 16-bit lanes, and looks the goals up in a small chart. About one draw in 300 is too close to call that way, and is redone exactly.
- **The table** has a byte for each season, and is ranked by masked comparisons of every pair of clubs. Lots are drawn only when clubs are level. A league whose points, goals or places don't fit in a byte gets 32-bit lanes instead, and the same answers.
- **Counting** uses a bit for each season, and skips seasons in which a club didn't go up.

The usual 200,000 finishes to the sample, a made-up, half-played season of twenty clubs, take about 0.01 s, or 3 s with `--plain`. These times are for 50,000,000, on a shared Intel Xeon while it was busy. When it was quiet, the first was under 1.2 s.

| Version | Time | Memory |
|-|-:|-:|
| AVX-512, four cores | 1.8 s | 3.1 MB |
| AVX-512, one core | 5.3 s | 2.8 MB |
| AVX2, four cores | 8.1 s | 3.3 MB |

Memory grows with clubs times remaining matches times cores. On four cores, 200,000 finishes to a half-played league of 100 clubs take 0.5 s and 40 MB, and with 300 clubs, 7 s and 0.8 GB.

## What's proved, and what's tested
Proved:
- When the plain version plays out a season, it keeps every played result as it was, and adds one result for each remaining match.
- Its final table has each club exactly once, and never puts a club below one that it leads on points, then goal difference, then goals scored.
- A club's points in that table are exactly those of its results. Adding up its goals is only tested.
- Given each club's standing and number of matches left, no ending contradicts `certain` or `out`. Counting the matches left is only tested.

Only tested:
- The vector version, which runs by default, gives exactly the plain version's counts. They're compared on generated leagues, and by the built program on all 200,000 seasons of the sample and on unusual leagues. Its rough rolls, its charts and its table of bytes have tests of their own.
- In the vector version too, each club gets its own place. Both versions promote exactly the allowed number.
- The plain version's loop, which joins the proved steps above and keeps the counts.
- Reading the file, the strengths, the Poisson draws, the swings, the flags and the report.
