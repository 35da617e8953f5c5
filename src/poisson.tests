import ./batch
import ./chart { Chart }
import ./helpers { league_of }
import ./plain
import ./simulation { MatchOdds, Plan }

test "the thresholds are the Poisson distribution's, out of 2^32" {
  odds = GoalOdds.with_mean(1.5)
  expect odds.thresholds[..4] == [958336741, 2395841851, 3473970685, 4013035101]
  expect odds.goals(0) == 0
  expect odds.goals(odds.thresholds[0] - 1) == 0
  expect odds.goals(odds.thresholds[0]) == 1
  expect odds.goals(u32.max_value()) == 14
}

test "scores have the mean and the variance that were asked for" {
  mean = each(0.05, 1.0, 2.7, 12.0, 40.0)
  odds = GoalOdds.with_mean(mean)
  scores = List.filled_by(4096, step => Int(odds.goals(u32((step << 20) + (1 << 19)))))
  average = F64(scores.sum()) / 4096.0
  variance = F64(scores.sum(goals => goals * goals)) / 4096.0 - average * average

  expect (average / mean - 1.0).abs() < 0.01
  expect (variance / mean - 1.0).abs() < 0.01
}

test "a score stops at the cap" (roll: u32) {
  expect GoalOdds.with_mean(0.0).goals(roll) == 0
  expect GoalOdds.with_mean(500.0).goals(roll) == 99
  expect GoalOdds.with_mean(1e9).goals(roll) == 99
}

// This is here since only this module can make odds that aren't Poisson's.
test "odds that have no chart still get the plain version's counts" {
  crowded = GoalOdds {
    thresholds: List.filled_by(99, goals => u32(((2 * goals + goals * 2 / 3 + 1) << 18) + 1)),
  }

  expect Chart.of(crowded) is none

  season = league_of(2, [], [(0, 1)])
  odds = [MatchOdds { home: crowded, away: GoalOdds.with_mean(90.0) }]
  plan = Plan { seasons: 100, seed: 1, promoted: 1 }
  expect batch.simulate(season, odds, plan, workers: 2) == plain.simulate(season, odds, plan)
}
