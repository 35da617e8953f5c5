// A walkover counts in the table, but it isn't a result.
import server/scenarios
import ./helpers { match_header }
import ./league { Walkover }
import ./main { expect_from_both, odds, refusal, with_tool }
import ./match_file { parse }

test "W beside L is a walkover, either way round and in either case" {
  (won, lost) = (each("W", "w", " W "), each("L", "l"))
  season =
    parse("{match_header}Ash,Birch,{won},{lost}\nAsh,Cedar,{lost},{won}\n", walkover_goals: 3)
  expect season.walkovers
    == [Walkover { winner: 0, loser: 1, goals: 3 }, Walkover { winner: 2, loser: 0, goals: 3 }]
  expect season.played.is_empty() and season.remaining.is_empty()
}

test "a walkover counts as played, with three points and no goals" with scenarios {
  input = """
    date,home,away,home_goals,away_goals
    day 1,Ash,Cedar,W,L
    day 2,Birch,Cedar,1,0
    day 3,Ash,Birch,1,1
    day 4,Dale,Cedar,l,w
    """

  expected = """
    4 matches played, 0 to play, 1 of 4 clubs to go up. Seasons simulated: 1,000 (seed 1).

    Club   Played  GD  Points  Likely place  Promotion
    Birch       2  +1       4             1    certain
    Ash         2   0       4             2        out
    Cedar       3  -1       3             3        out
    Dale        1   0       0             4        out

    """

  with_tool(() => {
    expect_from_both("- --promoted 1 --seasons 1000", input, expected)
  })
}

test "a walkover's goals are in the table, but it's no evidence" with scenarios {
  input = """
    date,home,away,home_goals,away_goals
    day 1,Ash,Birch,2,0
    day 2,Cedar,Dale,1,0
    day 3,Ash,Cedar,1,1
    day 4,Birch,Dale,2,1
    day 5,Dale,Ash,L,W
    day 6,Birch,Cedar,1,1
    day 7,Birch,Ash,3,1
    day 8,Dale,Cedar,2,2
    day 9,Cedar,Ash,0,1
    day 10,Dale,Birch,0,2
    day 11,Ash,Dale,2,1
    day 12,Cedar,Birch,2,0
    day 13,Ash,Birch,0,1
    day 14,Cedar,Dale,3,0
    day 15,Ash,Cedar,2,2
    day 16,Birch,Dale,1,1
    day 17,Dale,Ash,,
    day 18,Birch,Cedar,,
    """

  expected = """
    16 matches played, 2 to play, 1 of 4 clubs to go up. Seasons simulated: 10,000 (seed 1).

    Club   Played   GD  Points  Likely place  Promotion
    Ash         8   +4      14           1-2      49.9%  ! few results
    Birch       8   +2      14           1-3      31.3%  ! few results
    Cedar       8   +5      13           1-3      18.8%  ! few results
    Dale        8  -11       2             4        out  ! few results (likely place)

    The matches that matter most. Swing is how many percentage points the result should move the
    club's chance. After it comes that chance if the match is a home win, a draw or an away win.

    Ash: 49.9%                Swing  Home win   Draw  Away win
      Dale v Ash (day 17)      41.7     <0.1%  29.1%     98.7%  ! few results

    Birch: 31.3%              Swing  Home win   Draw  Away win
      Dale v Ash (day 17)      25.6     66.6%  38.7%      1.3%  ! few results

    Cedar: 18.8%              Swing  Home win   Draw  Away win
      Birch v Cedar (day 18)   25.4     <0.1%  <0.1%     57.8%  ! few results

    ! marks thin evidence:
      few results: it rests on a club with under 8 results, whose strength is a guess.

    """

  with_tool(() => {
    expect_from_both(
      "- --promoted 1 --seasons 10000 --matches 1 --walkover-goals 3",
      input,
      expected,
    )
  })
}

test "half a walkover is refused, and so are goals outside 0 to 99" with scenarios {
  input = "date,{match_header}day 1,Ash,Birch,1,0\nday 2,Birch,Cedar,W,0\nday 3,Cedar,Ash,,\n"
  with_tool(() => {
    expect odds("-", input) == refusal(1, "line 3: a score has to be a whole number from 0 to 99")
    expect odds("league.csv --walkover-goals 99").exit_code == 0
    expect odds("league.csv --walkover-goals={each("-1", "100", "1.5", "W")}").exit_code == 2
  })
}
