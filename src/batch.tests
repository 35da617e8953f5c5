import ./helpers { league_of, random_league, result, ruled_league, some_promoted }
import ./plain

fn expect_plain_counts(season: League, plan: Plan, workers: Int = 1) {
  odds = simulation.match_odds(season)
  expect simulate(season, odds, plan, workers) == plain.simulate(season, odds, plan)
}

test "the counts are the plain version's" (league_seed: u32, seed: Int, seasons: u8, pick: u8) {
  season = each(random_league(league_seed), ruled_league(league_seed))
  promoted = some_promoted(season, pick)
  expect_plain_counts(season, Plan { seasons, seed, promoted }, workers: 1 + Int(pick) % 5)
}

test "a batch that isn't full counts only its own seasons" {
  season = league_of(3, [result(0, 1, 1, 0)], [(1, 2), (2, 0)])
  expect_plain_counts(season, Plan { seasons: each(1, 63, 64, 65, 128, 129), seed: 7, promoted: 2 })
}

test "the counts carry over from one block, and from one round, to the next" {
  season = league_of(3, [result(0, 1, 1, 0)], [(1, 2), (2, 0)])
  odds = simulation.match_odds(season)
  plan = Plan { seasons: each(512, 513, 1300), seed: 7, promoted: 1 }
  expect simulate(season, odds, plan, workers: 2, max_share: each(1, 3, 9, 100))
    == plain.simulate(season, odds, plan)
}

test "the counts are right for any number of remaining matches" {
  remaining =
    List.filled_by(each(31, 32, 33, 192, 193, 400), at => (Size(at % 5), Size(5 + at % 7)))
  expect_plain_counts(league_of(12, [], remaining), Plan { seasons: 70, seed: 3, promoted: 4 })
}

test "the counts are right where only some batches fit in bytes" {
  // Club 0 scores about 12 more, so its goal difference sometimes passes 126.
  played = List.filled(8, result(0, 1, 13, 0))
  season = league_of(3, played, [(0, 1), (1, 2)])
  expect_plain_counts(season, Plan { seasons: 1500, seed: 1, promoted: 2 })
}

test "the counts are right for the most clubs that fit in bytes, and for more" {
  clubs = each(255, 256, 257)
  season = league_of(clubs, [result(3, 4, 1, 0)], [(0, clubs - 1), (1, 2)])
  expect_plain_counts(season, Plan { seasons: 3, seed: 1, promoted: each(9, clubs) })
}

test "the counts are right where no batch fits in bytes, and trying them stops" {
  season = league_of(3, List.filled(2, result(0, 1, 62, 0)), [(0, 1), (0, 2)])
  expect_plain_counts(season, Plan { seasons: 20 * lanes, seed: 1, promoted: 2 })
}

test "the counts are right where a ruling takes points to either end of a byte, or past it" {
  var season = league_of(3, [result(0, 1, 1, 0)], [(0, 1), (1, 2), (2, 0)])
  season.clubs[0].adjustment = each(-999, -6, -4, -3, 246, 247, 999)
  expect_plain_counts(season, Plan { seasons: 200, seed: 1, promoted: 2 })
}

test "the counts are right with nearly every club barred, in bytes and in wide lanes" {
  var season = league_of(each(255, 256), [result(3, 4, 1, 0)], [(0, 254), (1, 2)])
  for number, edit club in season.clubs { club.is_barred = number % 100 != 4 }
  expect_plain_counts(season, Plan { seasons: 3, seed: 1, promoted: each(1, 3) })
}
