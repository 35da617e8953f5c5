// Why each match is passed on with its exact goals.
part of scores

spec fn odds_of(odds: [MatchOdds], side: Int) -> GoalOdds {
  require 0 <= side < 2 * odds.size

  if side % 2 == 0 { odds[side / 2].home } else { odds[side / 2].away }
}

spec fn is_ladder(ladder: Ladder, odds: GoalOdds, level: Int) -> Bool {
  every rung in 0..rungs {
    ladder[rung] == (odds.thresholds.get(level * rungs + rung) else u32.max_value())
  }
}

spec fn are_ladders(ladders: [Ladder], odds: [MatchOdds]) -> Bool {
  sides = 2 * odds.size
  sides == 0
    or every at, ladder in ladders { is_ladder(ladder, odds_of(odds, at % sides), at / sides) }
}

proof fn ladder_counts(ladder: Ladder, odds: GoalOdds, level: Int, roll: u32) {
  require is_ladder(ladder, odds, level), level >= 0

  spec reached = (odds.goals(roll) - level * rungs).clamp(0, rungs)
  claim rungs_reached(ladder, roll) == if roll == u32.max_value() { rungs } else { reached }
}

spec fn have_rolled(even: RoughDice, odd: RoughDice, start: LaneDice, rolls: Int) -> Bool {
  every k in 0..lanes { dice_in(even, odd, k) == start.lane(k).after(rolls) }
}

// Side -1 stands for the mark that comes before the first.
spec fn is_mark(mark: Mark, start: LaneDice, side: Int) -> Bool {
  opaque
  every k in 0..lanes { marked(mark, k) == start.lane(k).after(side + 1).last_a() }
}

spec fn is_row(
  row: GoalRow,
  unsure: Seasons,
  odds: [MatchOdds],
  start: LaneDice,
  side: Int,
) -> Bool {
  opaque
  every k in 0..lanes {
    has_bit(unsure, k) or row[k] == model.goals_of(odds, start.lane(k), side)
  }
}

// Whether the ring has the latest of the first `drawn` sides, of which the first `exact` have been
// corrected.
spec fn Recent.holds(self, odds: [MatchOdds], start: LaneDice, drawn: Int, exact: Int) -> Bool {
  opaque
  every slot in 0..ring {
    side = side_in(slot, drawn)
    (side < -1 or is_mark(@marks[slot], start, side))
      and (side < 0
        or is_row(@goals[slot], if side < exact { 0 } else { @unsure[slot] }, odds, start, side))
  }
}

// The side that's in a slot of the ring.
spec fn side_in(slot: Int, drawn: Int) -> Int {
  lap = drawn - drawn % ring
  if slot < drawn % ring { lap + slot } else { lap + slot - ring }
}

spec fn Recent.corrected(self, odds: [MatchOdds], side: Int, lane: Int) -> Int {
  require 0 <= side < 2 * odds.size, 0 <= lane < lanes

  slot = side % ring
  if not has_bit(@unsure[slot], lane) { return @goals[slot][lane] }
  roll = face_from(marked(@marks[(slot + ring - 1) % ring], lane), marked(@marks[slot], lane))
  odds_of(odds, side).goals(roll)
}

// Whether this is `before` with the first `ends` of a match corrected.
spec fn Recent.is_corrected(
  self,
  before: Recent,
  odds: [MatchOdds],
  fixture: Int,
  ends: Int,
) -> Bool {
  require 0 <= fixture < odds.size, 0 <= ends <= 2

  home = 2 * (fixture % (ring / 2))
  @marks == before.marks
    and @unsure == before.unsure
    and (every slot in 0..ring {
      home <= slot < home + ends or @goals[slot] == before.goals[slot]
    })
    and (ends < 1
      or every k in 0..lanes { @goals[home][k] == before.corrected(odds, 2 * fixture, k) })
    and (ends < 2 or every k in 0..lanes {
      @goals[home + 1][k] == before.corrected(odds, 2 * fixture + 1, k)
    })
}

proof fn marks_the_roll(mark: Mark, even: RoughDice, odd: RoughDice, start: LaneDice, side: Int) {
  require side >= 0, have_rolled(even, odd, start, side)
  require every k in 0..lanes { marked(mark, k) == dice_in(even, odd, k).a }
  claim is_mark(mark, start, side)

  prove every k in 0..lanes { marked(mark, k) == start.lane(k).after(side + 1).last_a() } by {
    dice.a_leaves_a_trail(start.lane(k).after(side))
  }
}

proof fn corrects_a_side(
  recent: Recent,
  row: GoalRow,
  odds: [MatchOdds],
  start: LaneDice,
  drawn: Int,
  exact: Int,
  side: Int,
) {
  require 0 <= side < 2 * odds.size, drawn - ring < side < drawn, exact <= side
  require recent.holds(odds, start, drawn, exact)
  require every k in 0..lanes { row[k] == recent.corrected(odds, side, k) }
  claim is_row(row, 0, odds, start, side)

  (slot, earlier) = (side % ring, (side % ring + ring - 1) % ring)
  prove is_mark(recent.marks[slot], start, side) and is_mark(recent.marks[earlier], start, side - 1)
  prove is_row(recent.goals[slot], recent.unsure[slot], odds, start, side)
  prove every k in 0..lanes { row[k] == model.goals_of(odds, start.lane(k), side) } by {
    dice.a_leaves_a_trail(start.lane(k).after(side))
  }
}

proof fn one_more_corrected(
  before: Recent,
  now: Recent,
  odds: [MatchOdds],
  start: LaneDice,
  drawn: Int,
  fixture: Int,
) {
  require fixture < odds.size, drawn >= 0, drawn - ring < 2 * fixture <= drawn - 2
  require before.holds(odds, start, drawn, 2 * fixture)
  require if fixture < 0 { now == before } else { now.is_corrected(before, odds, fixture, 2) }
  claim now.holds(odds, start, drawn, 2 * fixture + 2)

  if fixture >= 0 {
    home = 2 * (fixture % (ring / 2))
    corrects_a_side(before, now.goals[home], odds, start, drawn, 2 * fixture, 2 * fixture)
    corrects_a_side(before, now.goals[home + 1], odds, start, drawn, 2 * fixture, 2 * fixture + 1)
  }
}

proof fn is_ready(
  recent: Recent,
  odds: [MatchOdds],
  start: LaneDice,
  drawn: Int,
  exact: Int,
  fixture: Int,
) {
  require recent.holds(odds, start, drawn, exact)
  require fixture >= 0, drawn - ring <= 2 * fixture, 2 * fixture + 2 <= exact <= drawn

  spec home = 2 * (fixture % (ring / 2))
  claim are_goals(recent.goals[home], recent.goals[home + 1], odds, start, fixture)
}
