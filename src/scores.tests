import ./dice { Dice }
import ./helpers { side_odds }

fn goals_drawn(odds: [MatchOdds], edit dice: LaneDice) -> List<GoalRow> {
  var goals = List<GoalRow>(), recent = Recent()
  draw(side_odds(odds), edit dice, edit recent, (fixture, home_goals, away_goals) => {
    expect 2 * fixture == goals.size
    goals.extend([home_goals, away_goals])
  })

  expect goals.size == 2 * odds.size
  goals
}

test "a roll that's exactly a threshold scores" {
  odds = GoalOdds.with_mean(each(0.0, 0.01, 1.5, 12.0, 90.0, 500.0))
  var rolls: List<u32> = [0, u32.max_value()]
  for threshold in odds.thresholds { rolls.extend([threshold -% 1, threshold, threshold +% 1]) }

  for some_rolls in rolls.chunks(lanes) {
    // With `a` at 0, the next roll is `d` rotated left by 7.
    var dice = LaneDice { a: [0; lanes], b: [1; lanes], c: [1; lanes], d: [0; lanes] }
    for lane, roll in some_rolls { dice.d[lane] = roll.rotate_right(7) }

    goals = goals_drawn([MatchOdds { home: odds, away: odds }], edit dice)
    for lane, roll in some_rolls { expect Int(goals[0][lane]) == odds.goals(roll) }
  }
}

test "each lane scores as its own dice say, and they roll on from there" (seed: Int, size: u8) {
  odds = List.filled_by(Int(size) % 70, at => MatchOdds {
    home: GoalOdds.with_mean(F64(at) / 16.0),
    away: GoalOdds.with_mean(F64(at) * 1.5),
  })

  var dice = LaneDice.for_seasons(seed, 0)
  goals = goals_drawn(odds, edit dice)
  for lane in 0..lanes {
    var own = Dice.for_season(seed, lane)
    for at, pair in odds {
      expect Int(goals[2 * at][lane]) == pair.home.goals(own.roll())
      expect Int(goals[2 * at + 1][lane]) == pair.away.goals(own.roll())
    }

    expect own == Dice { a: dice.a[lane], b: dice.b[lane], c: dice.c[lane], d: dice.d[lane] }
  }
}
