// Draws the scores of a batch's remaining matches.
//
// Rough rolls and a chart give each side's goals in all lanes at once. The few lanes that the chart
// is unsure of are corrected a few matches later. By then the processor knows at once which way to
// branch, and has vector work in hand while it recovers from a wrong guess.
import masks
import ./chart { Chart }
import ./lane_dice { LaneDice }
import ./poisson { GoalOdds }
import ./rough_dice { Mark }
import ./rows { GoalRow, Seasons, lanes }
import ./simulation { MatchOdds }

// A match is corrected this many matches after it's drawn. It's passed on later still, since a row
// is slow to read just after one of its bytes has been written.
const correcting_lag = 3
const passing_lag = 6

// The latest sides are kept in a ring of this size, which has to cover both lags. A side is one
// club in one match, so there are two for each.
const ring = 16

const rungs = 16

// Some of a side's thresholds, padded with u32's highest value. One instruction compares a roll
// with them all.
type Ladder = [u32; rungs]

// Each side's odds. `ladders` has every side's first ladder, then every side's second, and so on.
pub type SideOdds { charts: List<Chart>, ladders: List<Ladder>, most_goals: List<u8> }

fn ladder_of(odds: GoalOdds, level: Int) -> Ladder {
  var ladder: Ladder = [u32.max_value(); rungs]
  for rung in 0..min(odds.thresholds.size - level * rungs, rungs) {
    ladder[rung] = odds.thresholds[level * rungs + rung]
  }

  ladder
}

fn side_of(odds: [MatchOdds], side: Int) -> read GoalOdds {
  if side % 2 == 0 { odds[side / 2].home } else { odds[side / 2].away }
}

pub fn SideOdds.of(odds: [MatchOdds]) -> SideOdds {
  sides = 2 * odds.size
  most_goals = List.filled_by(sides, side => u8(side_of(odds, side).thresholds.size))
  levels = max(Int(most_goals.max() else 0).ceil_div(rungs), 1)
  SideOdds {
    charts: List.filled_by(sides, side => Chart.of(side_of(odds, side))),
    ladders: List.filled_by(levels * sides, at => ladder_of(side_of(odds, at % sides), at / sides)),
    most_goals,
  }
}

pub inline fn SideOdds.match_count(self) -> Size { @charts.size / 2 }

inline fn rungs_reached(ladder: Ladder, roll: u32) -> Int {
  masks.bitmask_x16(k => roll >= ladder[k]).count_ones()
}

inline fn SideOdds.exact_goals(self, side: Int, roll: u32) -> u8 {
  var goals = rungs_reached(@ladders[side], roll)
  if goals < rungs { return u8(goals) }

  var at = side + @charts.size
  while at < @ladders.size {
    goals += rungs_reached(@ladders[at], roll)
    at += @charts.size
  }

  // The highest roll reaches the padding too.
  u8(min(goals, Int(@most_goals[side])))
}

// The latest sides, each at its number modulo `ring`.
pub type Recent { marks: [Mark; ring], goals: [GoalRow; ring], unsure: [Seasons; ring] }

pub fn Recent.new() -> Recent {
  Recent { marks: [[[0; rough_dice.half]; 4]; ring], goals: [[0; lanes]; ring], unsure: [0; ring] }
}

inline fn home_slot(fixture: Size) -> Size { 2 * (fixture % (ring / 2)) }

// Redraws a match's unsure lanes from their exact rolls.
inline fn Recent.correct(edit self, odds: SideOdds, fixture: Size) {
  for end in 0..2 {
    (side, slot) = (2 * fixture + end, home_slot(fixture) + end)
    var unsure = @unsure[slot]
    while unsure != 0 {
      lane = masks.first_set_bit(unsure)
      unsure = masks.clear_first_set_bit(unsure)
      roll = rough_dice.exact_roll(@marks[(slot + ring - 1) % ring], @marks[slot], lane)
      @goals[slot][lane] = odds.exact_goals(side, roll)
    }
  }
}

// Passes `add` each match's number and its home and away goals, in order, and leaves the dice after
// the last roll. Call it from a `simd fn`.
pub inline fn draw(
  odds: SideOdds,
  edit dice: LaneDice,
  edit recent: Recent,
  add: fn(Size, GoalRow, GoalRow),
) {
  var even = rough_dice.from_exact(dice, 0), odd = rough_dice.from_exact(dice, 1)
  recent.marks[ring - 1] = rough_dice.earlier_mark(even, odd)
  matches = odds.match_count()
  for fixture in 0..matches {
    for end in 0..2 {
      (side, slot) = (2 * fixture + end, home_slot(fixture) + end)
      recent.marks[slot] = rough_dice.mark(even, odd)
      (row, unsure) = odds.charts[side].read(rough_dice.roll(edit even), rough_dice.roll(edit odd))
      recent.goals[slot] = row
      recent.unsure[slot] = unsure
    }

    if fixture >= passing_lag {
      ready = fixture - passing_lag
      add(ready, recent.goals[home_slot(ready)], recent.goals[home_slot(ready) + 1])
    }

    if fixture >= correcting_lag { recent.correct(odds, fixture - correcting_lag) }
  }

  for fixture in max(matches - correcting_lag, 0)..matches { recent.correct(odds, fixture) }
  dice = rough_dice.to_exact(even, odd)
  for ready in max(matches - passing_lag, 0)..matches {
    add(ready, recent.goals[home_slot(ready)], recent.goals[home_slot(ready) + 1])
  }
}
