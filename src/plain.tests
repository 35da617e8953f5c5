import ./helpers { league_of, random_league, result, ruled_league, some_promoted }

fn counts_of(season: League, seasons: Size, promoted: Size, seed: Int = 1) -> Counts {
  simulate(season, simulation.match_odds(season), Plan { seasons, seed, promoted })
}

test "a finished season always ends as it did" {
  // Clubs 0, 1 and 2 have three points each. 1 and 2 have the best difference, and 2 scored more.
  season = league_of(4, [result(0, 3, 9, 8), result(1, 3, 2, 0), result(2, 3, 3, 1)])
  counts = counts_of(season, 10, 2)

  expect counts.clubs.map(club => club.places.find(10)) == [2, 1, 0, 3]
  expect counts.clubs.map(club => club.promotions) == [0, 10, 10, 0]
}

test "a barred club keeps its place, and its promotion passes down" {
  var season = league_of(4, [result(0, 3, 3, 0), result(1, 3, 2, 0), result(2, 3, 1, 0)])
  season.clubs[0].is_barred = true
  season.clubs[2].is_barred = true
  counts = counts_of(season, 10, 2)

  expect counts.clubs.map(club => club.places.find(10)) == [0, 1, 2, 3]
  expect counts.clubs.map(club => club.promotions) == [0, 10, 0, 10]
}

test "lots give level clubs the same chance" {
  counts =
    counts_of(league_of(3, [result(0, 1, 1, 1), result(1, 2, 1, 1), result(2, 0, 1, 1)]), 3000, 1)
  for club in counts.clubs { expect 900 < club.promotions < 1100 }
}

test "a deciding match goes as two Poisson scores would" {
  counts = counts_of(league_of(2, [], [(0, 1)]), 10_000, 1)
  [home_wins, draws, away_wins] = counts.outcomes[0]

  // With means of 1.5, the chances are 37.85%, 24.30% and 37.85%. Allow four standard errors.
  expect (home_wins - 3785).abs() < 195 and (draws - 2430).abs() < 172
  expect counts.clubs[0].promotions_with[0] is [won, _, 0] and won == home_wins
  expect counts.clubs[1].promotions_with[0] is [0, _, won] and won == away_wins
}

test "each club gets its own place, and the allowed number go up" (seed: u32) {
  season = each(random_league(seed), ruled_league(seed))
  promoted = some_promoted(season, seed)
  counts = counts_of(season, 1, promoted, seed)

  expect counts.clubs.sum(club => club.promotions) == promoted
  for at, club in counts.clubs {
    if season.clubs[at].is_barred { expect club.promotions == 0 }
    expect club.places.sum() == 1
    expect counts.clubs.sum(other => other.places[at]) == 1
  }
}
