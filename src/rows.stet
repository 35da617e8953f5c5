// The shapes that the vector code shares. A batch is 64 seasons, with one in each lane of a row.
//
// A loop over `0..lanes` is a few vector instructions, and an `if` in one is a masked choice.
import ./league

pub const lanes = 64

// A set of a batch's seasons, with a bit for each lane.
pub type Seasons = u64

// What one side scored in each season.
pub type GoalRow = [u8; lanes]

pub spec fn are_capped(goals: GoalRow) -> Bool {
  every k in 0..lanes { goals[k] <= league.max_goals }
}
