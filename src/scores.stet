// Draws the scores of a batch's remaining matches.
import ./lane_dice { LaneDice }
import ./poisson { GoalOdds }
import ./rows { GoalRow, lanes }
import ./simulation { MatchOdds }

inline fn draw_goals(odds: GoalOdds, edit dice: LaneDice) -> GoalRow {
  rolls = dice.roll()
  var highest: u32 = 0, goals: GoalRow = [0; lanes]
  for k in 0..lanes { highest = max(highest, rolls[k]) }

  for threshold in odds.thresholds {
    if highest < threshold { break }
    for k in 0..lanes {
      goals[k] = goals[k] +% if rolls[k] >= threshold { 1 } else { 0 }
    }
  }

  goals
}

// Sets the goals of each side.
pub simd fn draw(odds: [MatchOdds], edit dice: LaneDice, edit goals: [GoalRow]) {
  require goals.size == 2 * odds.size

  for at, pair in odds {
    goals[2 * at] = draw_goals(pair.home, edit dice)
    goals[2 * at + 1] = draw_goals(pair.away, edit dice)
  }
}
