import ./helpers { league_of, random_league, result }
import ./league { Result }

test "before any result, every side is typical" {
  expect estimate(league_of(2, [])).means(0, 1) == (1.5, 1.5)
}

test "a long record gives back the strengths that made it" {
  attack = [1, 2, 3]
  leakiness = [2, 1, 1]
  var played = List<Result>()
  for _ in 0..100 {
    for (home, away) in [(0, 1), (1, 0), (0, 2), (2, 0), (1, 2), (2, 1)] {
      played.push(
        result(home, away, 2 * attack[home] * leakiness[away], attack[away] * leakiness[home])
      )
    }
  }

  strengths = estimate(league_of(3, played))
  for game in played[..6] {
    (home_mean, away_mean) = strengths.means(game.home, game.away)
    expect (home_mean / F64(game.home_goals) - 1.0).abs() < 0.03
    expect (away_mean / F64(game.away_goals) - 1.0).abs() < 0.03
  }
}

test "one big win counts for something, but isn't expected again" {
  (winner, loser) = estimate(league_of(2, [result(0, 1, 6, 0)])).means(0, 1)
  expect 2.0 < winner < 4.0
  expect 1.0 < loser < 2.0
}

test "goals against a tight defense count for more" {
  // Clubs 0 and 1 have the same score, against the tight club 2 and the leaky club 3.
  played = [result(0, 2, 2, 1), result(1, 3, 2, 1), result(2, 3, 5, 0), result(3, 2, 0, 5)]
  strengths = estimate(league_of(4, played))
  expect strengths.attack[0] > strengths.attack[1]
}

test "any side can score, and no mean is infinite" (seed: u32) {
  season = random_league(seed)
  (home_mean, away_mean) = estimate(season).means(0, 1)
  expect 0.0 < home_mean < F64.infinity()
  expect 0.0 < away_mean < F64.infinity()
}
