// Draws the scores of a batch's remaining matches.
//
// Rough rolls and a chart give each side's goals in all lanes at once. The few lanes that the chart
// is unsure of are corrected a few matches later. By then the processor knows at once which way to
// branch, and has vector work in hand while it recovers from a wrong guess.
import masks
import ./chart { Chart }
import ./dice { face_from }
import ./lane_dice { LaneDice }
import ./model
import ./poisson { GoalOdds }
import ./rough_dice { Mark, RoughDice, dice_in, marked }
import ./rows { GoalRow, Seasons, lanes }
import ./simulation { MatchOdds }

part proofs/scores

// A match is corrected this many matches after it's drawn. It's passed on later still, since a row
// is slow to read just after one of its bytes has been written.
const correcting_lag = 3
const passing_lag = 6

// The latest sides are kept in a ring of this size, which has to cover both lags. A side is one
// club in one match, so there are two for each.
const ring = 16

const rungs = 16

// Some of a side's thresholds, padded with u32's highest value. One instruction compares a roll
// with them all.
type Ladder = [u32; rungs]

// Each side's odds. `ladders` has every side's first ladder, then every side's second, and so on.
pub type SideOdds {
  charts: List<Chart>,
  ladders: List<Ladder>,
  most_goals: List<u8>,
  pub readonly source: ProofOnly<List<MatchOdds>>,
  levels: ProofOnly<Int>,
}
  claim @charts.size == 2 * @source.size and @most_goals.size == @charts.size
  claim @levels >= 1 and @ladders.size == @levels * @charts.size
  claim every side, chart in @charts { chart.is_for(odds_of(@source, side)) }
  claim every side, most in @most_goals {
    most == odds_of(@source, side).thresholds.size and most <= @levels * rungs
  }
  claim are_ladders(@ladders, @source)

fn ladder_of(odds: GoalOdds, level: Int) -> Ladder {
  proved require level >= 0
  claim is_ladder(result, odds, level)

  var ladder: Ladder = [u32.max_value(); rungs]
  for rung in 0..min(odds.thresholds.size - level * rungs, rungs) {
    ladder[rung] = odds.thresholds[level * rungs + rung]
  }

  ladder
}

fn side_of(odds: [MatchOdds], side: Int) -> read GoalOdds {
  if side % 2 == 0 { odds[side / 2].home } else { odds[side / 2].away }
}

// Returns none if a side's odds have no chart.
pub fn SideOdds.of(odds: [MatchOdds]) -> SideOdds? {
  claim if result is some(made) { made.source == odds }

  sides = 2 * odds.size
  var charts = List<Chart>()
  charts.reserve(sides)
  for side in 0..sides {
    invariant charts.size == side and every at, made in charts { made.is_for(odds_of(odds, at)) }

    charts.push(try Chart.of(side_of(odds, side)))
  }

  most_goals = List.filled_by(sides, side => u8(side_of(odds, side).thresholds.size))
  levels = max(Int(most_goals.max() else 0).ceil_div(rungs), 1)
  SideOdds {
    charts,
    ladders: List.filled_by(levels * sides, at => ladder_of(side_of(odds, at % sides), at / sides)),
    most_goals,
    source: proof_only(odds),
    levels: proof_only(levels),
  }
}

pub inline fn SideOdds.match_count(self) -> Size { @charts.size / 2 }

inline fn rungs_reached(ladder: Ladder, roll: u32) -> Int {
  masks.bitmask_x16(k => roll >= ladder[k]).count_ones()
}

inline fn SideOdds.exact_goals(self, side: Int, roll: u32) -> u8 {
  proved require 0 <= side < @charts.size
  spec own = odds_of(@source, side)
  claim result == own.goals(roll)

  proof ladder_counts(@ladders[side], own, 0, roll)
  var goals = rungs_reached(@ladders[side], roll)
  if goals < rungs { return u8(goals) }

  var at = side + @charts.size
  spec var level = 1
  while at < @ladders.size {
    invariant 1 <= level <= @levels and at == level * @charts.size + side
    invariant goals
      == if roll == u32.max_value() { level * rungs } else { min(own.goals(roll), level * rungs) }

    proof ladder_counts(@ladders[at], own, level, roll)
    spec level += 1
    goals += rungs_reached(@ladders[at], roll)
    at += @charts.size
  }

  // The highest roll reaches the padding too.
  u8(min(goals, Int(@most_goals[side])))
}

// The latest sides, each at its number modulo `ring`.
pub type Recent { marks: [Mark; ring], goals: [GoalRow; ring], unsure: [Seasons; ring] }

pub fn Recent.new() -> Recent {
  Recent { marks: [[[0; rough_dice.half]; 4]; ring], goals: [[0; lanes]; ring], unsure: [0; ring] }
}

inline fn home_slot(fixture: Size) -> Size { 2 * (fixture % (ring / 2)) }

// Redraws a match's unsure lanes from their exact rolls.
inline fn Recent.correct(edit self, odds: SideOdds, fixture: Size) {
  proved require fixture < odds.source.size
  claim @is_corrected(old self, odds.source, fixture, 2)

  for end in 0..2 {
    invariant @is_corrected(old self, odds.source, fixture, end)

    (side, slot) = (2 * fixture + end, home_slot(fixture) + end)
    var unsure = @unsure[slot]
    spec before = self
    while unsure != 0 {
      invariant every other in 0..ring { other == slot or @goals[other] == before.goals[other] }
      invariant every k in 0..lanes {
        if has_bit(unsure, k) {
          has_bit(@unsure[slot], k)
        } else {
          @goals[slot][k] == (old self).corrected(odds.source, side, k)
        }
      }

      lane = masks.first_set_bit(unsure)
      unsure = masks.clear_first_set_bit(unsure)
      roll = rough_dice.exact_roll(@marks[(slot + ring - 1) % ring], @marks[slot], lane)
      @goals[slot][lane] = odds.exact_goals(side, roll)
    }
  }
}

// Returns one side's goals, and the lanes in which they may be wrong.
inline fn draw_side(
  odds: SideOdds,
  side: Int,
  edit even: RoughDice,
  edit odd: RoughDice,
  start: ProofOnly<LaneDice>,
) -> (GoalRow, Seasons) {
  proved require 0 <= side < odds.charts.size, have_rolled(even, odd, start, side)
  claim have_rolled(even, odd, start, side + 1)
  claim is_row(result.0, result.1, odds.source, start, side)

  (even_rolls, odd_rolls) = (rough_dice.roll(edit even), rough_dice.roll(edit odd))
  (row, unsure) = odds.charts[side].read(even_rolls, odd_rolls)
  prove every k in 0..lanes {
    has_bit(unsure, k) or row[k] == model.goals_of(odds.source, start.lane(k), side)
  } by {
    rough = rough_dice.in_lane(even_rolls, odd_rolls, k)
    real = start.lane(k).after(side)
    chart.is_right_where_sure(odds.charts[side], odds_of(odds.source, side), rough, real.face())
  }

  (row, unsure)
}

// Whether these are one match's goals in every lane, for a batch that began with these dice.
pub spec fn are_goals(
  home: GoalRow,
  away: GoalRow,
  odds: [MatchOdds],
  dice: LaneDice,
  fixture: Int,
) -> Bool {
  every k in 0..lanes {
    home[k] == model.goals_of(odds, dice.lane(k), 2 * fixture)
      and away[k] == model.goals_of(odds, dice.lane(k), 2 * fixture + 1)
  }
}

// Whether `wins` has the seasons that each side won, in the first `matches`.
pub spec fn are_wins(wins: [Seasons], odds: [MatchOdds], dice: LaneDice, matches: Int) -> Bool {
  2 * matches <= wins.size
    and every at in 0..matches { are_wins_of(wins[2 * at], wins[2 * at + 1], odds, dice, at) }
}

pub spec fn are_wins_of(
  home: Seasons,
  away: Seasons,
  odds: [MatchOdds],
  dice: LaneDice,
  fixture: Int,
) -> Bool {
  opaque
  every k in 0..lanes {
    outcome = model.outcome_of(odds, dice.lane(k), fixture)
    has_bit(home, k) == (outcome == 0) and has_bit(away, k) == (outcome == 2)
  }
}

// Passes `add` each match's number and its home and away goals, in order, and leaves the dice after
// the last roll. Call it from a `simd fn`.
pub inline fn draw(
  odds: SideOdds,
  edit dice: LaneDice,
  edit recent: Recent,
  add: fn(Int, GoalRow, GoalRow),
) {
  claim every k in 0..lanes {
    dice.lane(k) == (old dice).lane(k).after(2 * odds.source.size)
  }

  spec source = odds.source
  var even = rough_dice.from_exact(dice, 0), odd = rough_dice.from_exact(dice, 1)
  recent.marks[ring - 1] = rough_dice.earlier_mark(even, odd)
  matches = odds.match_count()
  for fixture in 0..matches {
    invariant have_rolled(even, odd, dice, 2 * fixture)

    // The ring's goals are right wherever they're sure, and everywhere once they're corrected.
    invariant recent.holds(source, dice, 2 * fixture, 2 * (fixture - correcting_lag))

    for end in 0..2 {
      invariant have_rolled(even, odd, dice, 2 * fixture + end)
      invariant recent.holds(source, dice, 2 * fixture + end, 2 * (fixture - correcting_lag))

      (side, slot) = (2 * fixture + end, home_slot(fixture) + end)
      recent.marks[slot] = rough_dice.mark(even, odd)
      proof marks_the_roll(recent.marks[slot], even, odd, dice, side)
      (row, unsure) = draw_side(odds, side, edit even, edit odd, proof_only(dice))
      recent.goals[slot] = row
      recent.unsure[slot] = unsure
    }

    if fixture >= passing_lag {
      ready = fixture - passing_lag
      proof is_ready(recent, source, dice, 2 * fixture + 2, 2 * (fixture - correcting_lag), ready)
      add(ready, recent.goals[home_slot(ready)], recent.goals[home_slot(ready) + 1])
    }

    spec drawn = recent
    if fixture >= correcting_lag { recent.correct(odds, fixture - correcting_lag) }
    proof one_more_corrected(drawn, recent, source, dice, 2 * fixture + 2, fixture - correcting_lag)
  }

  for fixture in max(matches - correcting_lag, 0)..matches {
    invariant recent.holds(source, dice, 2 * matches, 2 * fixture)

    spec drawn = recent
    recent.correct(odds, fixture)
    proof one_more_corrected(drawn, recent, source, dice, 2 * matches, fixture)
  }

  dice = rough_dice.to_exact(even, odd)
  for ready in max(matches - passing_lag, 0)..matches {
    proof is_ready(recent, source, old dice, 2 * matches, 2 * matches, ready)
    add(ready, recent.goals[home_slot(ready)], recent.goals[home_slot(ready) + 1])
  }
}
