import ./helpers { league_of, random_league, result, ruled_league, some_promoted }

test "a club that can only draw level on points is still in it" {
  season = league_of(3, [result(0, 2, 9, 0)], [(1, 2)])
  expect fates(season, 1) == [:open, :open, :open]
}

test "a club that can't be caught is up, and those that can't catch it are out" {
  season = league_of(3, [result(0, 2, 1, 0), result(0, 1, 0, 0)], [(2, 1)])
  expect fates(season, 1) == [:open, :open, :out]
  expect fates(season, 2) == [:up, :open, :open]
  expect fates(season, 3) == [:up, :up, :up]
}

test "when the season is over, only a drawing of lots is open" {
  season = league_of(4, [result(0, 3, 2, 0), result(1, 3, 1, 0), result(2, 3, 1, 0)])
  expect fates(season, 1) == [:up, :out, :out, :out]
  expect fates(season, 2) == [:up, :open, :open, :out]
}

test "a barred club is in nobody's way, and nobody is safe just for being above it" {
  var season = league_of(4, [result(0, 3, 2, 0), result(1, 3, 1, 0), result(2, 3, 1, 0)])
  season.clubs[3].is_barred = true
  expect fates(season, 2) == [:up, :open, :open, :barred]
  season.clubs[0].is_barred = true
  expect fates(season, 1) == [:barred, :open, :open, :barred]
  season.clubs[1].is_barred = true
  expect fates(season, 1) == [:barred, :barred, :up, :barred]
}

test "no way of finishing the season goes against a settled fate" (seed: u32) {
  whole = each(random_league(seed), ruled_league(seed))
  season = League { ..whole, remaining: whole.remaining.first_items(3) }
  promoted = some_promoted(season, seed)
  told = fates(season, promoted)

  scores = [(99, 0), (0, 99), (0, 0), (99, 99)]
  for ending in 0..scores.size.pow(season.remaining.size) {
    var results = copy season.played
    for at, fixture in season.remaining {
      (home_goals, away_goals) = scores[ending / scores.size.pow(at) % scores.size]
      results.push(result(fixture.home, fixture.away, home_goals, away_goals))
    }

    totals = standings.table_after(season, results)
    var in_line = List<Standing>()
    for club, total in totals {
      if not season.clubs[club].is_barred { in_line.push(total) }
    }

    for club, total in totals {
      expect (told[club] is :barred) == season.clubs[club].is_barred
      place_with_best_lot = 1 + in_line.count(other => other.is_ahead_of(total))
      place_with_worst_lot = in_line.count(other => not total.is_ahead_of(other))
      if told[club] is :out { expect place_with_best_lot > promoted }
      if told[club] is :up { expect place_with_worst_lot <= promoted }
    }
  }
}
