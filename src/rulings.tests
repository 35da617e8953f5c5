import server/scenarios { run_command }
import ./helpers { clubs_named }
import ./main { expect_from_both, odds, refusal, small_league, with_tool }

const header = "club,ruling\n"

pub fn clubs_after(text: Str) -> List<Club> {
  var clubs = clubs_named(["Ash Vale", "St Mary’s"])
  apply(text, edit clubs)
  clubs
}

fn adjustments_after(text: Str) -> List<Int> { clubs_after(text).map(club => Int(club.adjustment)) }

test "a header alone means no rulings" {
  expect clubs_after(header) == clubs_named(["Ash Vale", "St Mary’s"])
}

test "a file without its header isn't taken for one with no rulings" {
  expect clubs_after(
    each("", "Ash Vale,-3\n", "club,points\n", "team,ruling\nAsh Vale,1\n")
  ) fails BadRow { line: 1, problem: :no_header }
}

test "a spreadsheet's file is read, whatever its columns' order" {
  text = "\u{feff}Why, Ruling ,CLUB\r\n\"late, again\", -3 ,Ash Vale\r\n,,\r\n,+1,St Mary’s\r\n"
  expect adjustments_after(text) == [-3, 1]
}

expect adjustments_after(header + "Ash Vale,-999\nSt Mary’s,998\nSt Mary’s,1\n") == [-999, 999]

test "barred may have any capitals, be said twice, and go with points" {
  word = each("barred", "Barred", " BARRED ")
  expect clubs_after("{header}Ash Vale,{word}\nAsh Vale,-2\n" + each("", "Ash Vale,barred\n"))
    == [Club { name: "Ash Vale", adjustment: -2, is_barred: true }, Club { name: "St Mary’s" }]
}

// Each of these follows a ruling that takes 999 points from Ash Vale.
table Mistake   | row: Str                        | problem: Problem {
  no_name       | "\u{200b},1"                    | :blank_name
  other_club    | "AshVale,1"                     | :unknown_club
  no_ruling     | "Ash Vale,"                     | :bad_ruling
  other_word    | "Ash Vale,banned"               | :bad_ruling
  fraction      | "Ash Vale,1.5"                  | :bad_ruling
  two_signs     | "Ash Vale,+-1"                  | :bad_ruling
  too_high      | "Ash Vale,1000"                 | :bad_ruling
  too_low       | "St Mary’s,-1000"               | :bad_ruling
  enormous      | "Ash Vale,99999999999999999999" | :bad_ruling
  total_too_low | "Ash Vale,-1\nAsh Vale,1"       | :too_many_points
}

test "the first bad row is refused, with its line" {
  mistake = each(Mistake.all)
  expect clubs_after("{header}Ash Vale,-999\n{mistake.row}\nElm,1\n") fails BadRow {
    line: 3,
    problem: mistake.problem,
  }
}

table Spelling   | cell: Str                | club: Size {
  ash            | "Ash Vale"               | 0
  ash_respelled  | "\u{200b}ASH\u{a0} vale" | 0
  mary           | "St Mary’s"              | 1
  mary_respelled | "st mary's "             | 1
}

test "every number counts once, until a running total is out of range" (
  rows: List<(Spelling, Adjustment)>,
) {
  text = header + rows.map(((spelling, points)) => "{spelling.cell},{points}\n").join("")
  var totals: List<Int> = [0, 0]
  for at, (spelling, points) in rows {
    totals[spelling.club] += points
    if totals[spelling.club].abs() > 999 {
      expect clubs_after(text) fails BadRow { line: at + 2, problem: :too_many_points }
      return
    }
  }

  expect adjustments_after(text) == totals
}

test "a rulings file that can't be used is refused" with scenarios {
  with_tool(() => {
    arguments = each("league.csv --rulings -", "league.csv --rulings - --counts")
    expect odds(arguments, "club,ruling\nAsh,-3\nBrich,barred\n")
      == refusal(1, "rulings line 3: this club isn't in any match; check its spelling")
    expect odds(arguments, "club,ruling\nAsh,-3\nBirch\n")
      == refusal(1, "rulings line 3: a row has a different number of cells than the header")
    expect odds("league.csv --rulings missing") == refusal(2, "\"missing\": no such file or folder")
    expect odds("- --rulings -", small_league).exit_code == 2
    scenarios.write_file("latin1.csv", [0xe9])
    expect odds("league.csv --rulings latin1.csv")
      == refusal(1, "the rulings file isn't UTF-8 text")
  })
}

test "rulings that come to nothing change nothing" with scenarios {
  with_tool(() => {
    expect odds("league.csv --rulings -", "club,ruling\n" + each("", "Ash,-3\nash,+3\nBirch,0\n"))
      == odds("league.csv")
  })
}

test "a club's rulings add up, and are listed in the table's order" with scenarios {
  input = """
    date,home,away,home_goals,away_goals
    day 1,Ash Vale,Birch,2,0
    day 2,Ash Vale,Cedar,1,0
    day 3,Birch,Cedar,3,1
    day 4,Dale,Ash Vale,0,4
    day 5,Birch,Dale,1,1
    day 6,Cedar,Dale,0,2
    """

  rulings_file = """
    club,ruling
    ASH  VALE,-3
    Cedar,-2
    Dale,-1
    Ash Vale,-3
    Birch,+1
    Dale,1
    """

  expected = """
    6 matches played, 0 to play, 1 of 4 clubs to go up. Seasons simulated: 1,000 (seed 1).

    Club      Played  GD  Points  Likely place  Promotion
    Birch          3   0       5             1    certain
    Dale           3  -2       4             2        out
    Ash Vale       3  +7       3             3        out
    Cedar          3  -5      -2             4        out

    Points include rulings: Birch +1, Ash Vale -6, Cedar -2.

    """

  with_tool(() => {
    scenarios.write_file("rulings.csv", rulings_file)
    expect_from_both("- --promoted 1 --seasons 1000 --rulings rulings.csv", input, expected)
  })
}

test "a deduction counts in every simulated season" with scenarios {
  input = """
    date,home,away,home_goals,away_goals
    day 1,Ash,Birch,2,0
    day 2,Cedar,Dale,1,0
    day 3,Ash,Cedar,3,1
    day 4,Birch,Dale,2,1
    day 5,Dale,Ash,0,1
    day 6,Birch,Cedar,1,1
    day 7,Birch,Ash,,
    day 8,Dale,Cedar,,
    """

  rulings_file = """
    club,ruling
    Ash,-3
    Dale,-1
    """

  expected = """
    6 matches played, 2 to play, 1 of 4 clubs to go up. Seasons simulated: 1,000 (seed 1).

    Club   Played  GD  Points  Likely place  Promotion
    Ash         3  +5       6           1-2      74.0%  ! few results
    Birch       3  -1       4           1-3      22.3%  ! few results
    Cedar       3  -1       4           2-3       3.7%  ! few results, few seasons
    Dale        3  -3      -1             4        out  ! few results (likely place)

    Points include rulings: Ash -3, Dale -1.

    The matches that matter most. Swing is how many percentage points the result should move the
    club's chance. After it comes that chance if the match is a home win, a draw or an away win.

    Ash: 74.0%              Swing  Home win    Draw  Away win
      Birch v Ash (day 7)    38.5     <0.1%  >99.9%    >99.9%  ! few results, few seasons
      Dale v Cedar (day 8)    1.8     71.3%   75.4%     75.1%  ! few results, few seasons

    Birch: 22.3%            Swing  Home win    Draw  Away win
      Birch v Ash (day 7)    33.0     85.8%   <0.1%     <0.1%  ! few results, few seasons
      Dale v Cedar (day 8)    5.7     28.8%   24.6%     14.0%  ! few results, few seasons

    Cedar: 3.7%             Swing  Home win    Draw  Away win
      Birch v Ash (day 7)     5.5     14.2%   <0.1%     <0.1%  ! few results, few seasons
      Dale v Cedar (day 8)    4.9     <0.1%   <0.1%     10.8%  ! few results, few seasons

    ! marks thin evidence:
      few results: it rests on a club with under 8 results, whose strength is a guess.
      few seasons: too few simulated seasons went one of the ways; raise --seasons.

    """

  with_tool(() => {
    scenarios.write_file("rulings.csv", rulings_file)
    expect_from_both(
      "- --promoted 1 --seasons 1000 --matches 2 --rulings rulings.csv",
      input,
      expected,
    )
  })
}

test "a barred club's match can be key for others" with scenarios {
  input = """
    date,home,away,home_goals,away_goals
    day 1,Ash Reserves,Birch,2,0
    day 2,Cedar,Dale,1,0
    day 3,Ash Reserves,Cedar,3,1
    day 4,Birch,Dale,2,1
    day 5,Dale,Ash Reserves,0,1
    day 6,Birch,Cedar,2,0
    day 7,Elm,Birch,0,1
    day 8,Elm,Dale,1,1
    day 9,Cedar,Elm,0,0
    day 10,Elm,Ash Reserves,,
    day 11,Dale,Cedar,,
    """

  rulings_file = """
    club,ruling
    ash reserves,Barred
    """

  expected = """
    9 matches played, 2 to play, 2 of 5 clubs to go up. Seasons simulated: 1,000 (seed 1).

    Club          Played  GD  Points  Likely place  Promotion
    Ash Reserves       3  +5       9             1     barred  ! few results (likely place)
    Birch              4  +2       9             2    certain  ! few results (likely place)
    Cedar              4  -3       4           3-4      51.4%  ! few results
    Elm                3  -1       2           3-5      16.3%  ! few results
    Dale               4  -3       1           3-5      32.3%  ! few results

    The matches that matter most. Swing is how many percentage points the result should move the
    club's chance. After it comes that chance if the match is a home win, a draw or an away win.

    Cedar: 51.4%                   Swing  Home win   Draw  Away win
      Dale v Cedar (day 11)         42.4     <0.1%  78.8%    >99.9%  ! few results, few seasons
      Elm v Ash Reserves (day 10)   12.0     23.1%  58.2%     59.6%  ! few results, few seasons

    Elm: 16.3%                     Swing  Home win   Draw  Away win
      Elm v Ash Reserves (day 10)   25.7     76.9%  <0.1%     <0.1%  ! few results, few seasons
      Dale v Cedar (day 11)          7.8     21.6%  21.2%     <0.1%  ! few results, few seasons

    Dale: 32.3%                    Swing  Home win   Draw  Away win
      Dale v Cedar (day 11)         38.0     78.4%  <0.1%     <0.1%  ! few results, few seasons
      Elm v Ash Reserves (day 10)   13.7     <0.1%  41.8%     40.4%  ! few results, few seasons

    ! marks thin evidence:
      few results: it rests on a club with under 8 results, whose strength is a guess.
      few seasons: too few simulated seasons went one of the ways; raise --seasons.

    """

  with_tool(() => {
    scenarios.write_file("rulings.csv", rulings_file)
    expect_from_both(
      "- --promoted 2 --seasons 1000 --matches 2 --rulings rulings.csv",
      input,
      expected,
    )
  })
}

test "a barred club keeps its places in the counts, with no promotions" with scenarios {
  input = """
    date,home,away,home_goals,away_goals
    day 1,Ash,Birch,W,L
    day 2,Ash,Cedar,2,0
    day 3,Birch,Cedar,,
    """

  rulings_file = """
    club,ruling
    Ash,barred
    Cedar,-1
    Ash,-4
    Ash,barred
    """

  expected = """
    count,club,place,match,outcome,seasons
    outcome,,,1,home_win,498
    outcome,,,1,draw,265
    outcome,,,1,away_win,237
    promoted,Ash,,,,0
    promoted,Ash,,1,home_win,0
    promoted,Ash,,1,draw,0
    promoted,Ash,,1,away_win,0
    place,Ash,1,,,502
    place,Ash,2,,,498
    place,Ash,3,,,0
    promoted,Birch,,,,763
    promoted,Birch,,1,home_win,498
    promoted,Birch,,1,draw,265
    promoted,Birch,,1,away_win,0
    place,Birch,1,,,498
    place,Birch,2,,,265
    place,Birch,3,,,237
    promoted,Cedar,,,,237
    promoted,Cedar,,1,home_win,0
    promoted,Cedar,,1,draw,0
    promoted,Cedar,,1,away_win,237
    place,Cedar,1,,,0
    place,Cedar,2,,,237
    place,Cedar,3,,,763

    """

  with_tool(() => {
    scenarios.write_file("rulings.csv", rulings_file)
    expect_from_both(
      "- --promoted 1 --seasons 1000 --counts --walkover-goals 2 --rulings rulings.csv",
      input,
      expected,
    )
  })
}

test "enough clubs have to be left to go up" with scenarios {
  two_barred = "club,ruling\nAsh,barred\nBirch,barred\nAsh,barred\n"
  with_tool(() => {
    expect run_command("league.csv --rulings - --seasons 10 --promoted 2", input: two_barred).stdout
        .count("certain")
      == 2
    expect run_command("league.csv --rulings - --promoted 3", input: two_barred)
      == refusal(1, "3 can't go up with 2 of the 4 clubs barred")
  })
}
