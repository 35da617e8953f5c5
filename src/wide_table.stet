// A batch's final tables, in lanes of 32 bits.
//
// Sums use wrapping operators to do without guards: `league.max_matches` keeps them inside an i32.
import masks
import cpu/simd512
import ./counter { Counter }
import ./lane_dice { LaneDice, Rolls }
import ./league { Fixture }
import ./rows { GoalRow, Seasons, lanes }
import ./scores { Recent, SideOdds }
import ./standings { Standing, points_for_draw, points_for_win }

type Row = [i32; lanes]

// One club's line of the table, in each season.
pub data Line { points: Row, difference: Row, scored: Row, lot: Rolls, place: Row }

pub fn Line.starting_at(standing: Standing) -> Line {
  Line {
    points: [i32(standing.points); lanes],
    difference: [i32(standing.difference()); lanes],
    scored: [i32(standing.scored); lanes],
    lot: [0; lanes],
    place: [0; lanes],
  }
}

inline fn Line.add(edit self, scored: GoalRow, conceded: GoalRow) {
  var earned = [u8(0); lanes], margins = [i8(0); lanes]
  for k in 0..lanes {
    earned[k] = if scored[k] > conceded[k] { points_for_win } else { 0 }
    earned[k] = if scored[k] == conceded[k] { points_for_draw } else { earned[k] }
    margins[k] = i8.wrap(scored[k] -% conceded[k])
  }

  for k in 0..lanes { @points[k] = @points[k] +% i32(earned[k]) }
  for k in 0..lanes { @difference[k] = @difference[k] +% i32(margins[k]) }
  for k in 0..lanes { @scored[k] = @scored[k] +% i32(scored[k]) }
}

// Adds the remaining matches to the table, and sets the seasons that each side won.
pub simd fn play_out(
  edit lines: [Line],
  fixtures: [Fixture],
  odds: SideOdds,
  edit dice: LaneDice,
  edit recent: Recent,
  edit wins: [Seasons],
) {
  simd512.enable()

  scores.draw(odds, edit dice, edit recent, (at, home_goals, away_goals) => {
    lines[fixtures[at].home].add(home_goals, away_goals)
    lines[fixtures[at].away].add(away_goals, home_goals)
    wins[2 * at] = masks.bitmask_x64(k => home_goals[k] > away_goals[k])
    wins[2 * at + 1] = masks.bitmask_x64(k => away_goals[k] > home_goals[k])
  })
}

// Moves the lower of two clubs down a place. `earlier` was listed first, so it wins equal lots.
inline fn compare(edit earlier: Line, edit later: Line) {
  for k in 0..lanes {
    by_lot = later.lot[k] > earlier.lot[k]
    by_goals =
      (later.scored[k] > earlier.scored[k]) | ((later.scored[k] == earlier.scored[k]) & by_lot)
    by_difference = (later.difference[k] > earlier.difference[k])
      | ((later.difference[k] == earlier.difference[k]) & by_goals)
    overtakes = (later.points[k] > earlier.points[k])
      | ((later.points[k] == earlier.points[k]) & by_difference)

    earlier.place[k] = earlier.place[k] +% if overtakes { 1 } else { 0 }
    later.place[k] = later.place[k] +% if overtakes { 0 } else { 1 }
  }
}

// Lanes can't each take their own path through a sort, so every pair of clubs is compared, and a
// club's place is the number of clubs above it.
pub simd fn rank(edit lines: [Line], edit dice: LaneDice) {
  for edit line in lines { line.lot = dice.roll() }
  for later in 1..lines.size {
    for earlier in 0..later { compare(edit lines[..later][earlier], edit lines[later]) }
  }
}

pub simd fn count_places(lines: [Line], edit counted: Counter, in_use: Seasons) {
  for club, line in lines { counted.add_places(club, line.place, in_use) }
}
