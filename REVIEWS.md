# Reviews

## 2027-01-07, at 3d570b8

### What was tried
- 700 generated leagues of 2 to 20 clubs, with walkovers, rulings, barred clubs, scores up to 99 and runs of 1 to 20,000 seasons, against `--plain` and a separate model. The counts, the table, the likely places, the chances, `few results` and all 5,259 `--club` messages agreed, and sampled home wins fitted the Poisson odds.
- Odd files: a byte-order mark, CRLF and CR, short and long rows, ditto marks, control characters, a file cut short, the same rows twice, and the program's own output. Also odd rulings and options, a full disk, and 4,460 respellings of letters by case and accent.
- Size: 257 clubs (6 s), and 40,000 matches between two clubs (2 s). The longest allowed file wasn't tried.

There was no panic, and no fault in the simulation. Below, "the sample" is samples/half-season.csv with `--promoted 3`.

### Bugs, worst first
**1. A Turkish name in capitals is another club, so the champion is told that it's out.** With `--promoted 1`:

    home,away,home_goals,away_goals
    Kasımpaşa,Ash,1,0
    Ash,KASIMPAŞA,0,1
    Ash,Birch,5,0
    Birch,Ash,0,0

- Right: Kasımpaşa has 6 points and is `certain`, and Ash is `out`. README.md says that names which differ only in case are one club, and rules 5 and 7 in NOTES.md rest on that.
- Seen: Kasımpaşa and KASIMPAŞA have 3 points each and are both `out`, and Ash is `certain`, with no warning. `--club Kasımpaşa` prints `Kasımpaşa: out of the race.`
- Likewise, `--club inegöl` says that İnegöl `isn't in any match`. Only ı against I, and i against İ, were found to do this.

**2. An invisible character in the `date` heading lets a match count twice.** In the sample, put a no-break space or a zero-width space after `date` in the first row, as pasting from a web page can. Then add the row `2027-01-09,Kiln Road,Juniper Vale,2,0`.
- Right: the file is refused, as it is with `date` or with `date` and an ordinary space: `line 382: this match is also on line 201`. Rule 8 says that such a match never counts twice, and the user can't see that the heading differs.
- Seen: it exits with 0 and gives Kiln Road 56.1%, with no warning. With the match counted once, that's 41.5%.

**3. The report prints blank brackets for a date that's only a no-break space.** This is only cosmetic. With `--promoted 1`, give it the rows `1,A,B,1,0` and `_,B,A,,` under the usual header, where `_` is U+00A0.
- Right: the key match is `B v A`, since NOTES.md says that this is no date.
- Seen: `B v A ( )`.

### For the owner to decide
These follow README.md, but each gives a misleading answer with no warning. The `--club` message hides them best, since it has no table and no count of matches. Cinder Lane's chance in the sample is 68%.
- **Missing fixtures aren't noticed.** With only the sample's results and the fixtures of 2027-01-09, the message is `Larkfield: certain to go up.`, though it has 19 matches to go. Should a club be told `certain` or `out` without the number of matches left?
- **A misspelled name is a new club.** `CinderLane` on line 183 of the sample gives Cinder Lane 49%, with no flag.
- **A postponed match's old row counts too.** Adding `2027-01-10,Cinder Lane,Redbrook Rangers,2,0` gives 84% where 77% is right, and the match that's been played is still `Next:`.
- **Repeats with no date aren't caught.** The sample's rows twice, without dates, give 80%. A heading such as `match date` turns the check off too, as in bug 2.
- **A ruling entered twice counts twice.** `Cinder Lane,-3` gives 51%, and the same row twice gives 33%.
- **`Next:` goes by the file's order.** With the sample's rows newest first, it names the season's last match, on 2027-05-15.
- **A club that's really out can be told `<1% to go up`.** With the rows `B,A,1,0`, `C,A,1,0`, `A,D,1,0` and `B,C,,` and one going up, A can't pass both B and C. The owner has already chosen to compare one rival at a time, but that was before the message.

## 2027-01-07, second review, at 82d99c0
This looked where the review above didn't. The code is the same, so its three bugs are still open.

### What was tried
- Key matches: 19,168 rows in 600 generated leagues, against a separate model fed from `--counts`. Their order, swings, chances and flags all agreed, as did the clubs that no match moved.
- The odds themselves: in 120 small leagues, with means from 0.05 to 92 goals, the places in 5,000,000 seasons fitted exact chances from a separate fit of the strengths. Lots were fair among 20 level clubs, and 300 neighboring seeds behaved as independent runs.
- Other machines: in 300 leagues of up to 260 clubs, a `--no-avx512` build on one to three cores gave the same counts as the usual build and `--plain`.
- Input: links, slow pipes, closed streams, other separators and encodings, repeated and extreme options, and 4,320 files with two stray quotes.
- Size: the longest allowed file, by slow/most_matches.sh, which passes. Also 5,000,000,000 seasons (13 s), 16,384 columns, a million blank rows, and 1,000 clubs (10 s). 3,000 clubs hadn't finished after 100 s, but no real league has so many.

There was no panic, and no fault in the simulation or the key matches.

### Bug
**4. Ditto marks can still hide a match, if its row is short, so a club that's in the race is told that it's out.** Here the fixture is typed without its last two commas. With `--promoted 1`:

    date,home,away,home_goals,away_goals
    1 May,Ash,Birch,1,0
    ",Cedar,Ash
    ",Birch,Cedar,0,0

- Right: the file is refused at line 3, as it is with the ditto marks alone or the short row alone. Cedar v Ash is still to play, and Cedar goes up by winning it. Typed properly, the file gives Cedar 24.3% and Ash 75.7%.
- Seen: it exits with 0 and says `2 matches played, 0 to play`. Ash is `certain` and Cedar is `out`, with no warning, against rule 5. `--club Cedar` prints `Cedar: out of the race.`
- It takes both slips together, and NOTES.md only promises a refusal when the rows have all their commas. No pair of stray quotes hid a match in such rows.

### For the owner to decide
As above, "the sample" has `--promoted 3`, and Cinder Lane's chance in it is 68%.
- **With `--rulings` twice, the first file is dropped without a word,** even if it doesn't exist. Put `Larkfield,barred` in one file and `Cinder Lane,-6` in another, and give them in that order: the message is `Larkfield: 97% to go up.` In the other order, Cinder Lane gets 82% where 50% is right. Many commands let an option's last value win, but README.md doesn't say so. Should it be refused?
- **Two divisions in one file are one league.** With a copy of the sample's clubs under other names, and a `division` column to tell them apart, Cinder Lane gets 31%. Nothing says that the two halves never meet.
- **A repeat with home and away swapped counts twice,** though the clubs and the date are the same. Adding `2027-01-09,Juniper Vale,Kiln Road,0,2` gives Kiln Road 59%, where replacing the fixture's row gives 44%.
- **So does a repeat with an invisible character in its date,** as NOTES.md says. Adding `2027-01-09,Kiln Road,Juniper Vale,2,0` with U+200E after the date gives Kiln Road 56%, as in bug 2. In a name, that character is ignored.
- **A bye is a match that can be won.** Adding `2027-05-22,Cinder Lane,BYE,,` gives Cinder Lane 79%. The message's only hint is `! few results`.
- **Fixtures filled in as `0,0` are draws.** With the sample's empty scores written that way, the message is `Cinder Lane: certain to go up.`
- **The message can have U+FFFD in it,** which is only cosmetic. It stands for a line break in a quoted date, and for the invisible U+202A and U+202C that pasting can put around a name.
