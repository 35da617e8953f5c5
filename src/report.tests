import server/scenarios { CommandResult }
import ./helpers {
  forecast_of, league_of, match_header, random_league, result, ruled_league, uneven_league,
}
import ./league { Club, League }
import ./main { expect_from_both, odds, with_tool }
import ./race

expect percent(0, 10) == "<0.1%"
expect percent(9, 10_000) == "<0.1%"
expect percent(1, 1000) == "0.1%"
expect percent(2, 3) == "66.7%"
expect percent(999, 1000) == "99.9%"
expect percent(9999, 10_000) == ">99.9%"

expect likely_places([0, 1, 0]) == "2"
expect likely_places([10, 40, 40, 10]) == "2-3"
expect likely_places([11, 39, 39, 11]) == "1-4"

test "a likely place is found at once, however many places there are" {
  above = each(0, 500_000, 1_000_000)
  places = List.filled(above, 0) + [1] + List.filled(1_000_000 - above, 0)
  expect likely_places(places) == "{above + 1}"
}

test "each printed row has its own club's fate and flags" (seed: u32, seasons: u8) {
  whole = each(random_league(seed), ruled_league(seed))
  season = League { ..whole, played: whole.played + whole.played }
  run = 1 + Int(seasons)
  forecast = forecast_of(season, run)
  lines = text(forecast, 3).lines()
  for club, fate in race.fates(season, 1) {
    row = lines.first_where(line => line.starts_with("Club {club} ")) else panic("it has a row")
    expect row.contains("certain") == (fate is :up) and row.contains(" out") == (fate is :out)
    expect row.contains("barred") == season.clubs[club].is_barred
    if season.remaining.is_empty() { continue }

    results = season.played.count(game => game.home == club or game.away == club)
    expect row.contains("few results") == forecast.rests_on_few_results[club]
    if results < 8 { expect row.contains("few results") }
    if run < 200 { expect row.contains("few seasons") }
  }

  // No outcome can come up a thousand times in so short a run.
  for line in lines {
    if line.contains(" v ") { expect line.contains("few seasons") }
  }
}

// Returns a printed line's cells.
fn cells_of(line: Str) -> List<Text> {
  line.split_text("  ").filter(cell => not cell.is_blank()).map(cell => "{cell.trim()}")
}

test "each club and each key match is printed with its own figures and flag" (seed: u32) {
  forecast = forecast_of(uneven_league(seed), 5000)
  lines = text(forecast, 99).lines().map(cells_of)
  var legend = Set<Doubt>()
  for club, standing in forecast.current {
    row = lines.first_where(cells => cells.first() == "Club {club}") else panic("it has a row")
    expect row[1..4].map(cell => cell.to_int())
      == [standing.played, standing.difference(), standing.points]
    expect row[4] == likely_places(forecast.counts.clubs[club].places)
    expect row[5] == chance(forecast, club)
    expect row[6..].join("") == row_flag(forecast, club, edit legend)

    for at, key in importance.key_matches(forecast.counts, club, 99) {
      heading = lines.find_where(cells => cells.first() == "Club {club}: {row[5]}")
        else panic("it has key matches")
      (cells, game) = (lines[heading + 1 + at], forecast.season.remaining[key.fixture])
      expect cells[0] == "Club {game.home} v Club {game.away}"
      expect if cells[1].to_float() is some(points) {
        (points - 100.0 * key.swing).abs() < 0.0501
      } else {
        key.swing < 0.001
      }

      for outcome, seasons in forecast.counts.outcomes[key.fixture] {
        expect (cells[2 + outcome] == "-") == (seasons == 0)
      }

      expect cells[5..].join("") == flag_text(forecast.doubts_about_match(club, key.fixture))
    }
  }
}

test "an outcome that never came up has no chance beside it" {
  // Clubs 0 and 1 are level, and each is sure to rout club 2 again.
  played = List.filled(8, result(0, 2, 40, 0)) + List.filled(8, result(1, 2, 40, 0))
  forecast = forecast_of(league_of(3, played, [(0, 2), (0, 1)]), 1000)
  expect match_row(forecast, 0, KeyMatch { fixture: 0, swing: 0.0 })[3..] == ["-", "-"]
}

test "no name or date can send a control character to the terminal" {
  adjustment = each(0, -1)
  season = League {
    clubs: ["A\u{1b}", "B\u{1b}", "C\u{1b}"].map(name => Club { name, adjustment }),
    played: [result(0, 2, each(1, 90), 0)],
    remaining: [league.Fixture { home: 1, away: 2, date: "\u{1b}" }],
  }

  expect not text(forecast_of(season, 10), 3).contains("\u{1b}")
}

test "a club that's in the race but never went up is told why it has no matches" {
  // Club 1 would need to win by 90 goals.
  forecast = forecast_of(league_of(3, [result(0, 2, 90, 0)], [(1, 2)]), 10)
  expect text(forecast, 3).contains("chances in this run: Club 0, Club 1, Club 2.\n")
  expect not text(forecast, 0).contains("No match")
}

test "a barred club isn't among those that no match moved" {
  var season = league_of(3, [result(0, 2, 90, 0)], [(1, 2)])
  season.clubs[1].is_barred = true
  expect text(forecast_of(season, 10), 3).contains("chances in this run: Club 0, Club 2.\n")
}

test "a short run has an outcome that never came up, and a club that no match moved"
    with scenarios {
  input = """
    date,home,away,home_goals,away_goals
    day 1,Dale,Birch,2,1
    day 2,Dale,Cedar,0,1
    day 3,Ash,Dale,5,0
    day 4,Cedar,Ash,5,1
    day 5,Ash,Dale,5,0
    day 6,Cedar,Ash,,
    day 7,Cedar,Dale,,
    """

  expected = """
    5 matches played, 2 to play, 1 of 4 clubs to go up. Seasons simulated: 20 (seed 1).

    Club   Played   GD  Points  Likely place  Promotion
    Ash         3   +6       6           1-2      15.0%  ! few results, few seasons
    Cedar       2   +5       6           1-2      85.0%  ! few results, few seasons
    Dale        4  -10       3             3      <0.1%  ! few results, few seasons
    Birch       1   -1       0             4        out  ! few results, few seasons (likely place)

    The matches that matter most. Swing is how many percentage points the result should move the
    club's chance. After it comes that chance if the match is a home win, a draw or an away win.

    Ash: 15.0%              Swing  Home win    Draw  Away win
      Cedar v Ash (day 6)    24.0     <0.1%   <0.1%     75.0%  ! few results, few seasons
      Cedar v Dale (day 7)    7.0     11.1%   50.0%         -  ! few results, few seasons

    Cedar: 85.0%            Swing  Home win    Draw  Away win
      Cedar v Ash (day 6)    24.0    >99.9%  >99.9%     25.0%  ! few results, few seasons
      Cedar v Dale (day 7)    7.0     88.9%   50.0%         -  ! few results, few seasons

    No match moved these clubs' chances in this run: Dale.

    ! marks thin evidence:
      few results: it rests on a club with under 8 results, whose strength is a guess.
      few seasons: too few simulated seasons went one of the ways; raise --seasons.

    """

  with_tool(() => {
    expect_from_both("- --promoted 1 --seasons 20 --matches 2", input, expected)
  })
}

test "a date that's only a no-break space has no brackets in the report" with scenarios {
  expected = """
    1 match played, 1 to play, 1 of 2 clubs to go up. Seasons simulated: 1,000 (seed 1).

    Club  Played  GD  Points  Likely place  Promotion
    A          1  +1       3           1-2      82.4%  ! few results
    B          1  -1       0           1-2      17.6%  ! few results

    The matches that matter most. Swing is how many percentage points the result should move the
    club's chance. After it comes that chance if the match is a home win, a draw or an away win.

    A: 82.4%  Swing  Home win    Draw  Away win
      B v A    25.7     35.1%  >99.9%    >99.9%  ! few results, few seasons

    B: 17.6%  Swing  Home win    Draw  Away win
      B v A    25.7     64.9%   <0.1%     <0.1%  ! few results, few seasons

    ! marks thin evidence:
      few results: it rests on a club with under 8 results, whose strength is a guess.
      few seasons: too few simulated seasons went one of the ways; raise --seasons.

    """

  with_tool(() => {
    expect odds("- --matches 3", "date,{match_header}1,A,B,1,0\n\u{a0},B,A,,\n")
      == CommandResult { stdout: expected }
  })
}
