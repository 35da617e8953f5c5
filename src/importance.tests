import ./batch
import ./helpers { league_of, result }
import ./simulation { Plan }

test "a swing is the average distance from the chance before the match" {
  // The chance is 50%, and an even match takes it to 100% or to 0%.
  expect swing([50, 0, 50], [50, 0, 0]) == 0.5

  // The chance is 45%, and goes to 60%, 40% or 20%: 0.5 * 15 + 0.25 * 5 + 0.25 * 25 points.
  expect (swing([200, 100, 100], [120, 40, 20]) - 0.15).abs() < 1e-12
}

test "a match that changes nothing has no swing" {
  expect swing([30, 60, 90], each([0, 0, 0], [10, 20, 30], [30, 60, 90])) == 0.0
}

test "a freak result doesn't outweigh a real contest" {
  expect swing([998, 0, 2], [500, 0, 0]) < swing([500, 0, 500], [275, 0, 225])
}

test "a rival's match matters, and one between also-rans doesn't" {
  // Club 0 has finished on 4 points. Club 1 has 3, and passes it only by beating club 2.
  played = [result(0, 2, 5, 0), result(0, 3, 1, 1), result(1, 4, 1, 0)]
  season = league_of(6, played, [(4, 5), (1, 2)])
  plan = Plan { seasons: 1000, seed: 1, promoted: 1 }
  counts = batch.simulate(season, simulation.match_odds(season), plan, 1)

  [first, second] = key_matches(counts, 0, 5) else panic("there are two matches")
  expect first.fixture == 1 and first.swing > 0.4
  expect second.swing < 0.05
  expect key_matches(counts, 0, 1) == [first]
  expect key_matches(counts, 3, 5) == []
}
