// Draws the scores of a batch's remaining matches.
//
// Rough rolls and a chart give each side's goals in all lanes at once. The few lanes that the chart
// is unsure of are noted, and redrawn exactly after a run of matches, so the main loop never has a
// branch to mispredict.
import masks
import cpu/simd512
import ./chart { Chart }
import ./lane_dice { LaneDice }
import ./poisson { GoalOdds }
import ./rough_dice { Mark }
import ./rows { GoalRow, Seasons, lanes }
import ./simulation { MatchOdds }

// A run's trail of marks has to stay in the fastest cache.
const sides_per_run = 64

// Thresholds are compared this many at a time.
const window = 16

// Every side's odds. A side's thresholds are from its own start up to the next one's, and a window
// of padding follows the last.
pub type SideOdds { charts: List<Chart>, thresholds: List<u32>, starts: List<Size> }

pub fn SideOdds.of(odds: [MatchOdds]) -> SideOdds {
  var all = SideOdds { charts: [], thresholds: [], starts: [0] }
  all.charts.reserve(2 * odds.size)
  for pair in odds {
    all.add(pair.home)
    all.add(pair.away)
  }

  all.thresholds.grow_by(window, 0)
  all
}

fn SideOdds.add(edit self, odds: GoalOdds) {
  @charts.push(Chart.of(odds))
  @thresholds.extend(odds.thresholds)
  @starts.push(@thresholds.size)
}

inline fn SideOdds.exact_goals(self, side: Int, roll: u32) -> u8 {
  (start, end) = (@starts[side], @starts[side + 1])
  var at = start
  loop {
    compared = @thresholds[at..at + window]
    missed = masks.bitmask_x16(k => roll < compared[k])
    at += missed.trailing_zeros()
    if missed != 0 or at >= end { return u8(min(at, end) - start) }
  }
}

// What a run leaves for the redrawing. `trail` has the mark before the run, and then each side's.
pub type Scratch {
  trail: [Mark; sides_per_run + 1] = [[[0; rough_dice.half]; 4]; sides_per_run + 1],
  unsure: [Seasons; sides_per_run] = [0; sides_per_run],
}

pub fn Scratch.new() -> Scratch { Scratch {} }

inline fn redraw(odds: SideOdds, first: Int, scratch: Scratch, edit goals: [GoalRow]) {
  require 1 <= goals.size <= sides_per_run

  in_run = u64.max_value() >> (sides_per_run - goals.size)
  var sides = masks.bitmask_x64(at => scratch.unsure[at] != 0) & in_run
  while sides != 0 {
    at = masks.first_set_bit(sides)
    sides = masks.clear_first_set_bit(sides)

    var unsure = scratch.unsure[at]
    while unsure != 0 {
      lane = masks.first_set_bit(unsure)
      unsure = masks.clear_first_set_bit(unsure)
      roll = rough_dice.exact_roll(scratch.trail[at], scratch.trail[at + 1], lane)
      goals[at][lane] = odds.exact_goals(first + at, roll)
    }
  }
}

// Sets the goals of each side, and leaves the dice after the last one's roll.
pub simd fn draw(
  odds: SideOdds,
  edit dice: LaneDice,
  edit scratch: Scratch,
  edit goals: [GoalRow],
) {
  simd512.enable()

  var even = rough_dice.from_exact(dice, 0), odd = rough_dice.from_exact(dice, 1)
  for first in 0..goals.size by sides_per_run {
    size = min(goals.size - first, sides_per_run)
    charts = odds.charts[first..first + size]
    edit run = goals[first..first + size]

    scratch.trail[0] = rough_dice.earlier_mark(even, odd)
    for fixture in 0..size / 2 {
      for end in 0..2 {
        at = 2 * fixture + end
        scratch.trail[at + 1] = rough_dice.mark(even, odd)
        (row, unsure) = charts[at].read(rough_dice.roll(edit even), rough_dice.roll(edit odd))
        run[at] = row
        scratch.unsure[at] = unsure
      }
    }

    redraw(odds, first, scratch, edit run)
  }

  dice = rough_dice.to_exact(even, odd)
}
