// The shapes that the vector code shares. A batch is 64 seasons, with one in each lane of a row.
//
// A loop over `0..lanes` is a few vector instructions, and an `if` in one is a masked choice.
import ./league { League }

pub const lanes = 64

// A set of a batch's seasons, with a bit for each lane.
pub type Seasons = u64

// What one side scored in each season.
pub type GoalRow = [u8; lanes]

// One club in one remaining match. Side `2 * m` is at home in match `m`, and the next is away, so
// a side's opponent is `side ^ 1`.
pub type Side = u32

// Returns each club's sides.
pub fn sides_by_club(season: League) -> List<List<Side>> {
  var sides = List.filled(season.clubs.size, List<Side>())
  for at, fixture in season.remaining {
    sides[fixture.home].push(Side(2 * at))
    sides[fixture.away].push(Side(2 * at + 1))
  }

  sides
}
