// A batch's final tables, in lanes of 32 bits.
//
// Sums use wrapping operators to do without guards: `league.max_matches` keeps them inside an i32.
import masks
import ./counter { Counter }
import ./lane_dice { LaneDice, Rolls }
import ./rows { GoalRow, Seasons, Side, lanes }
import ./standings { Standing, points_for_draw, points_for_win }

type Row = [i32; lanes]

// One club's line of the table, in each season.
pub data Line { points: Row, difference: Row, scored: Row, lot: Rolls, place: Row }

// Returns a club's line after its remaining matches, and sets the seasons that its sides won.
pub simd fn final_line(
  start: Standing,
  sides: [Side],
  goals: [GoalRow],
  edit wins: [Seasons],
) -> Line {
  var points: Row = [i32(start.points); lanes], difference: Row = [i32(start.difference()); lanes]
  var scored: Row = [i32(start.scored); lanes]
  for side in sides {
    (own, other) = (goals[side], goals[side ^ 1])
    wins[side] = masks.bitmask_x64(k => own[k] > other[k])
    for k in 0..lanes {
      margin = i32(own[k]) - i32(other[k])
      earned: i32 = if margin > 0 {
        points_for_win
      } else if margin == 0 {
        points_for_draw
      } else {
        0
      }

      points[k] = points[k] +% earned
      difference[k] = difference[k] +% margin
      scored[k] = scored[k] +% i32(own[k])
    }
  }

  Line { points, difference, scored, lot: [0; lanes], place: [0; lanes] }
}

// Moves the lower of two clubs down a place. `earlier` was listed first, so it wins equal lots.
inline fn compare(edit earlier: Line, edit later: Line) {
  for k in 0..lanes {
    by_lot = later.lot[k] > earlier.lot[k]
    by_goals =
      (later.scored[k] > earlier.scored[k]) | ((later.scored[k] == earlier.scored[k]) & by_lot)
    by_difference = (later.difference[k] > earlier.difference[k])
      | ((later.difference[k] == earlier.difference[k]) & by_goals)
    overtakes = (later.points[k] > earlier.points[k])
      | ((later.points[k] == earlier.points[k]) & by_difference)

    earlier.place[k] = earlier.place[k] +% if overtakes { 1 } else { 0 }
    later.place[k] = later.place[k] +% if overtakes { 0 } else { 1 }
  }
}

// Lanes can't each take their own path through a sort, so every pair of clubs is compared, and a
// club's place is the number of clubs above it.
pub simd fn rank(edit lines: [Line], edit dice: LaneDice) {
  for edit line in lines { line.lot = dice.roll() }
  for later in 1..lines.size {
    for earlier in 0..later { compare(edit lines[..later][earlier], edit lines[later]) }
  }
}

pub simd fn count_places(lines: [Line], edit counted: Counter, in_use: Seasons) {
  for club, line in lines { counted.add_places(club, line.place, in_use) }
}
