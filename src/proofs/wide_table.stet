// Why the wide table has each club's counts and place, and none of its sums wraps.
part of wide_table

proof fn one_more_match(
  start: [Line],
  before: [Line],
  now: [Line],
  fixtures: [Fixture],
  odds: [MatchOdds],
  dice: LaneDice,
  at: Int,
  home_goals: GoalRow,
  away_goals: GoalRow,
) {
  require 0 <= at < fixtures.size,
    league.are_between(fixtures, before.size),
    now.size == before.size
  require have_gained(before, start, fixtures, odds, dice, at)
  require every line in before { line.has_room(fixtures.size - at) }
  require scores.are_goals(home_goals, away_goals, odds, dice, at)

  spec home = fixtures[at].home
  spec away = fixtures[at].away

  require every club in 0..now.size {
    now[club].place == before[club].place
      and (club == home or club == away or now[club] == before[club])
  }

  require every k in 0..lanes {
    now[home].rank(k) == before[home].rank(k).plus(Totals.of_match(home_goals[k], away_goals[k]))
  }

  require every k in 0..lanes {
    now[away].rank(k) == before[away].rank(k).plus(Totals.of_match(away_goals[k], home_goals[k]))
  }

  claim have_gained(now, start, fixtures, odds, dice, at + 1)
  claim every line in now { line.has_room(fixtures.size - at - 1) }

  prove every club in 0..now.size {
    every k in 0..lanes {
      now[club].rank(k)
        == start[club].rank(k).plus(model.gained(fixtures, odds, dice.lane(k), club, at + 1))
    }
  } by {
    model.gains_one_more(fixtures, odds, dice.lane(k), club, at)
  }
}

spec fn Line.beats(self, other: Line, k: Int) -> Bool {
  require 0 <= k < lanes

  if @points[k] != other.points[k] { return @points[k] > other.points[k] }
  if @difference[k] != other.difference[k] { return @difference[k] > other.difference[k] }
  if @scored[k] != other.scored[k] { @scored[k] > other.scored[k] } else { @lot[k] > other.lot[k] }
}

// Whether a club's line has its lot, and counts those of the first `rivals` that are above it.
spec fn Line.is_placed(self, start: [Line], dice: LaneDice, club: Int, rivals: Int) -> Bool {
  opaque
  0 <= club < start.size and every k in 0..lanes {
    ranks = drawn_in(start, dice, k)
    ranks[club] == Rank { ..@rank(k), lot: @lot[k] }
      and @place[k] == ranking.above_among(ranks, club, rivals)
  }
}

spec fn are_placed(lines: [Line], start: [Line], dice: LaneDice, later: Int, earlier: Int) -> Bool {
  every club, line in lines {
    line.is_placed(start, dice, club, ranking.rivals_met(club, later, earlier))
  }
}

proof fn one_more_pair(
  first: Line,
  second: Line,
  new_first: Line,
  new_second: Line,
  start: [Line],
  dice: LaneDice,
  earlier: Int,
  later: Int,
) {
  require 0 <= earlier < later < i32.max_value()
  require first.is_placed(start, dice, earlier, later),
    second.is_placed(start, dice, later, earlier)
  require new_first == Line { ..first, place: new_first.place }
  require new_second == Line { ..second, place: new_second.place }
  require every k in 0..lanes {
    is_up = second.beats(first, k)
    new_first.place[k] == first.place[k] +% (if is_up { 1 } else { 0 })
      and new_second.place[k] == second.place[k] +% (if is_up { 0 } else { 1 })
  }

  claim new_first.is_placed(start, dice, earlier, later + 1)
  claim new_second.is_placed(start, dice, later, earlier + 1)
}
