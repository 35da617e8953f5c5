import server/scenarios { CommandResult }
import ./batch
import ./helpers { forecast_of, league_of, match_header, result, uneven_league }
import ./main { expect_from_both, odds, with_tool }
import ./poisson { GoalOdds }
import ./report
import ./simulation { MatchOdds }

expect has_few_results(7) and not has_few_results(8)

test "a newcomer's match flags the rivals of both its sides, and no other club" {
  // Clubs 0 and 1 have 48 points, club 2 has 24, and club 3 has none. Club 4 is new.
  played = List.filled(16, result(0, 3, 1, 0))
    + List.filled(16, result(1, 3, 1, 0))
    + List.filled(8, result(2, 3, 1, 0))

  expect resting_on_few_results(league_of(5, played, [each((1, 4), (4, 1))]))
    == [true, true, false, true, true]
  expect resting_on_few_results(league_of(5, played, [(0, 1), (3, 4)]))
    == [false, false, false, true, true]
  expect resting_on_few_results(league_of(5, played, [(0, 3)]))
    == [false, false, false, false, true]
  expect not resting_on_few_results(league_of(5, played)).has(true)
}

test "a deduction changes who's a rival" {
  // Club 0 has 24 points, out of reach of the newcomers 2 and 3.
  var season = league_of(4, List.filled(8, result(0, 1, 1, 0)), [(2, 3)])
  season.clubs[0].adjustment = -20
  expect not resting_on_few_results(season)[0]
  season.clubs[0].adjustment = -21
  expect resting_on_few_results(season)[0]
}

test "a chance that hangs on a rival's one result is flagged" {
  // Club 0 has finished on 24 points, so its chance is only that of club 2 falling short.
  played = List.filled(8, result(0, 1, 2, 0)) + [result(2, 3, each(1, 5), 0)]
  forecast = forecast_of(league_of(4, played, List.filled(10, (Size(2), Size(3)))), 1000)
  expect forecast.doubts_about_chance(0).has(:few_results)
}

test "a drawing of lots doesn't depend on strengths" {
  expect forecast_of(league_of(2, [result(0, 1, 1, 1)]), 1000).doubts_about_chance(0) == []
}

test "when the season is over, only a place that goes to lots is flagged" {
  forecast = forecast_of(league_of(3, [result(0, 1, 1, 0), result(0, 2, 1, 0)]), 10)
  expect [0, 1, 2].map(club => forecast.doubts_about_place(club))
    == [[], [:few_seasons], [:few_seasons]]
}

test "a chance needs a hundred seasons each way" {
  expect is_chance_thin(each(0, 99, 901, 1000), 1000)
  expect not is_chance_thin(each(100, 900), 1000)
}

test "a swing also needs a thousand seasons with each outcome" {
  expect not is_swing_thin([1000, 1000, 1000], [100, 0, 0])
  expect is_swing_thin([1000, 1000, 1000], [99, 0, 0])
  expect is_swing_thin([9000, 9000, 999], [500, 500, 500])
}

test "a swing has to stand out more among many matches" {
  // Chi-squared is 2 * 50^2 / 250 = 20. The bar is 19.8 for 200 matches, and 20.2 for 240.
  expect not may_be_noise([1000, 1000, 1000], [550, 500, 450], 200)
  expect may_be_noise([1000, 1000, 1000], [550, 500, 450], 240)
  expect may_be_noise([1000, 2000, 3000], [100, 200, 300], 1)
}

test "only the figures with thin evidence are flagged" {
  // Clubs 0 and 1 meet for the title. Clubs 2 and 3 are out of it, and club 4 has yet to play.
  var played = List<Result>()
  for _ in 0..8 { played.extend([result(0, 2, 2, 1), result(3, 1, 1, 2)]) }
  forecast = forecast_of(league_of(5, played, [(0, 1), (2, 3), (2, 4)]), 6000)

  expect forecast.doubts_about_chance(each(0..5)) == []
  expect [0, 1, 2].map(fixture => forecast.doubts_about_match(0, fixture))
    == [[], [:noise], [:few_results, :noise]]

  // Club 4 could pass clubs 2 and 3, but can't reach the other two.
  rows = report.text(forecast, 1).lines().filter(line => line.contains("  ! "))
  expect rows.map(row => row.first_bytes(6)) == ["Club 4", "Club 2", "Club 3"]
  expect rows.all(row => row.ends_with("out  ! few results (likely place)"))
}

test "a short run early in the season is flagged twice" {
  forecast = forecast_of(league_of(2, [], [(0, 1)]), 50)
  expect forecast.doubts_about_chance(0) == [:few_results, :few_seasons]
  expect report.text(forecast, 1).count("! few results, few seasons\n") == 4
}

test "a likely place is flagged even when the club's fate is settled" {
  season = league_of(4, [result(0, 1, 1, 0), result(0, 2, 1, 0), result(0, 3, 1, 0)], [(1, 2)])
  expect report.text(forecast_of(season, each(1, 199)), 0).count("few seasons (likely place)\n")
    == 4
  expect report.text(forecast_of(season, 200), 0).count("! few results (likely place)\n") == 4
}

test "a wrong guess at a club with few results changes no row that lacks the flag" (seed: u32) {
  season = uneven_league(seed)
  forecast = forecast_of(season, 64)
  var guessed = simulation.match_odds(season)
  (home_mean, away_mean) = each((9.0, 0.0), (0.0, 9.0))
  for at, game in season.remaining {
    if min(forecast.results[game.home], forecast.results[game.away]) < 8 {
      guessed[at] = MatchOdds {
        home: GoalOdds.with_mean(home_mean),
        away: GoalOdds.with_mean(away_mean),
      }
    }
  }

  lines = report.text(forecast, 0).lines()
  for club, counted in batch.simulate(season, guessed, forecast.plan, 1).clubs {
    row = lines.first_where(line => line.starts_with("Club {club} ")) else panic("it has a row")
    expect row.contains("few results") or counted.places == forecast.counts.clubs[club].places
  }
}

test "among many matches that can't matter, none passes for one that does" {
  // Clubs 0 and 1 meet for the title, far ahead of clubs 2 and 3.
  played = List.filled(400, result(0, 2, 2, 1)) + List.filled(400, result(3, 1, 1, 2))
  remaining = List.filled(300, (Size(2), Size(3))) + [(0, 1)]
  expect report.text(forecast_of(league_of(4, played, remaining), 6000), 301)
      .count("! may be noise\n")
    == 600
}

test "a club that nobody can catch has no flag, among thirty newcomers" with scenarios {
  var input = "date,{match_header}" + ",Ash,Birch,1,0\n".repeat(8)
  for club in 1..30 by 2 { input.add(",New {club},New {club + 1},,\n") }

  expected = """
    8 matches played, 15 to play, 1 of 32 clubs to go up. Seasons simulated: 1,000 (seed 1).

    Club    Played  GD  Points  Likely place  Promotion
    Ash          8  +8      24             1    certain
    New 1        0   0       0          3-25        out  ! few results (likely place)
    New 2        0   0       0          8-30        out  ! few results (likely place)
    New 3        0   0       0          4-25        out  ! few results (likely place)
    New 4        0   0       0          8-29        out  ! few results (likely place)
    New 5        0   0       0          3-26        out  ! few results (likely place)
    New 6        0   0       0          8-30        out  ! few results (likely place)
    New 7        0   0       0          3-25        out  ! few results (likely place)
    New 8        0   0       0          8-30        out  ! few results (likely place)
    New 9        0   0       0          3-25        out  ! few results (likely place)
    New 10       0   0       0          8-30        out  ! few results (likely place)
    New 11       0   0       0          3-25        out  ! few results (likely place)
    New 12       0   0       0          8-30        out  ! few results (likely place)
    New 13       0   0       0          3-25        out  ! few results (likely place)
    New 14       0   0       0          8-30        out  ! few results (likely place)
    New 15       0   0       0          3-25        out  ! few results (likely place)
    New 16       0   0       0          8-30        out  ! few results (likely place)
    New 17       0   0       0          3-25        out  ! few results (likely place)
    New 18       0   0       0          8-30        out  ! few results (likely place)
    New 19       0   0       0          3-25        out  ! few results (likely place)
    New 20       0   0       0          8-30        out  ! few results (likely place)
    New 21       0   0       0          3-25        out  ! few results (likely place)
    New 22       0   0       0          8-30        out  ! few results (likely place)
    New 23       0   0       0          3-26        out  ! few results (likely place)
    New 24       0   0       0          7-30        out  ! few results (likely place)
    New 25       0   0       0          4-26        out  ! few results (likely place)
    New 26       0   0       0          7-29        out  ! few results (likely place)
    New 27       0   0       0          3-25        out  ! few results (likely place)
    New 28       0   0       0          8-30        out  ! few results (likely place)
    New 29       0   0       0          3-26        out  ! few results (likely place)
    New 30       0   0       0          8-30        out  ! few results (likely place)
    Birch        8  -8       0            32        out  ! few results (likely place)

    ! marks thin evidence:
      few results: it rests on a club with under 8 results, whose strength is a guess.

    """

  with_tool(() => {
    expect odds("- --matches 0", input) == CommandResult { stdout: expected }
  })
}

test "a finished season's report flags just the places that go to lots" with scenarios {
  input = """
    date,home,away,home_goals,away_goals
    1 May,Ash,Birch,1,0
    8 May,Ash,Cedar,1,0
    15 May,Birch,Cedar,2,2
    """

  expected = """
    3 matches played, 0 to play, 1 of 3 clubs to go up. Seasons simulated: 150 (seed 1).

    Club   Played  GD  Points  Likely place  Promotion
    Ash         2  +2       6             1    certain
    Birch       2  -1       1           2-3        out  ! few seasons (likely place)
    Cedar       2  -1       1           2-3        out  ! few seasons (likely place)

    ! marks thin evidence:
      few seasons: too few simulated seasons went one of the ways; raise --seasons.

    """

  with_tool(() => {
    expect_from_both("- --promoted 1 --seasons 150 --matches 3", input, expected)
  })
}

test "a spreadsheet's file gives a report, in which a slight swing may be noise" with scenarios {
  var input = "\u{feff}\"Home\",Home_Goals,Away_Goals, Away ,Pitch,Date\r\n"
  for week in 1..=8 {
    input.add("\"Ash, Old Boys\",2,1,Cedar,north,week {week}\r\n")
    input.add("Dale,1,2,Birch,north,week {week}\r\n")
  }

  input.add(",,,,,\r\n")
  input.add("\"Ash, Old Boys\",,,Birch,north,\"the \"\"decider\"\"\"\r\n")
  input.add("Cedar,,,Dale,north,week 9\r\n")

  expected = """
    16 matches played, 2 to play, 1 of 4 clubs to go up. Seasons simulated: 6,000 (seed 1).

    Club           Played  GD  Points  Likely place  Promotion
    Ash, Old Boys       8  +8      24           1-2      50.4%
    Birch               8  +8      24           1-2      49.6%
    Cedar               8  -8       0           3-4        out
    Dale                8  -8       0           3-4        out

    The matches that matter most. Swing is how many percentage points the result should move the
    club's chance. After it comes that chance if the match is a home win, a draw or an away win.

    Ash, Old Boys: 50.4%                     Swing  Home win   Draw  Away win
      Ash, Old Boys v Birch (the "decider")   38.2    >99.9%  51.6%     <0.1%
      Cedar v Dale (week 9)                    0.5     51.0%  50.2%     49.8%  ! may be noise

    Birch: 49.6%                             Swing  Home win   Draw  Away win
      Ash, Old Boys v Birch (the "decider")   38.2     <0.1%  48.4%    >99.9%
      Cedar v Dale (week 9)                    0.5     49.0%  49.8%     50.2%  ! may be noise

    ! marks thin evidence:
      may be noise: the luck of the simulation could explain a swing of this size.

    """

  with_tool(() => {
    expect_from_both("- --promoted 1 --seasons 6000 --matches 3", input, expected)
  })
}
