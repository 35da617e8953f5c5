import ./helpers { league_of, result }

test "a win is worth three points, and a draw one" {
  results = [
    Result { home: 0, away: 1, home_goals: 3, away_goals: 1 },
    Result { home: 1, away: 2, home_goals: 2, away_goals: 2 },
    Result { home: 0, away: 2, home_goals: 0, away_goals: 1 },
  ]

  expect tally(4, results) == [
    Standing { played: 2, points: 3, scored: 3, conceded: 2 },
    Standing { played: 2, points: 1, scored: 3, conceded: 5 },
    Standing { played: 2, points: 4, scored: 3, conceded: 2 },
    Standing {},
  ]
}

test "a walkover is worth three points, even with no goals" {
  goals = each(0, 3)
  season = League { ..league_of(2, []), walkovers: [Walkover { winner: 1, loser: 0, goals }] }
  expect table_after(season, [result(0, 1, 1, 1)]) == [
    Standing { played: 2, points: 1, scored: 1, conceded: 1 + goals },
    Standing { played: 2, points: 4, scored: 1 + goals, conceded: 1 },
  ]
}

test "points come first, then goal difference, then goals scored" {
  standings = [
    Standing { points: 5, scored: 50, conceded: 0 },
    Standing { points: 6, scored: 9, conceded: 9 },
    Standing { points: 6, scored: 1, conceded: 0 },
    Standing { points: 6, scored: 2, conceded: 1 },
    Standing { points: 6, scored: 2, conceded: 1 },
  ]

  expect table_order(standings) == [3, 4, 2, 1, 0]
}
