test "a roll that's exactly a threshold scores" {
  odds = GoalOdds.with_mean(1.5)
  threshold = odds.thresholds[1]
  roll = each(threshold - 1, threshold, threshold + 1, 0, u32.max_value())

  // With `a` at 0, the next roll is `d` rotated left by 7.
  var dice = LaneDice {
    a: [0; lanes],
    b: [1; lanes],
    c: [1; lanes],
    d: [roll.rotate_left(25); lanes],
  }

  expect Int(draw_goals(odds, edit dice)[0]) == odds.goals(roll)
}
