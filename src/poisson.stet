// Turns a roll of the dice into a Poisson-distributed score.
import ./league { Goals, max_goals }

// A side scores one goal for each threshold that its roll reaches. Since these are integers,
// nothing that plays a season has to round.
pub type GoalOdds { pub readonly thresholds: List<u32> }
  where thresholds.size <= max_goals and thresholds.is_sorted()

const possible_rolls = 4_294_967_296.0

pub fn GoalOdds.with_mean(mean: F64) -> GoalOdds {
  require 0.0 <= mean < F64.infinity()

  var thresholds = List<u32>(), exactly = (-mean).exp(), at_most = 0.0
  for goals in 0..max_goals {
    at_most += exactly
    rolls = (at_most * possible_rolls).round().to_int() else panic("a chance is finite")

    // No roll is high enough for another goal.
    threshold = u32.of(rolls) else break
    thresholds.push(threshold)
    exactly *= mean / F64(goals + 1)
  }

  // allow(slow-guard): it's one pass over a short list, before any season is played.
  GoalOdds { thresholds }
}

pub fn GoalOdds.goals(self, roll: u32) -> Goals {
  claim result <= @thresholds.size
  claim every at, threshold in @thresholds { (at < result) == (roll >= threshold) }

  @thresholds.find_where(threshold => roll < threshold) else @thresholds.size
}
