// A batch's final tables, in lanes of 32 bits.
//
// Sums use wrapping operators to do without guards: `league.max_matches` keeps them inside an i32.
import masks
import cpu/simd512
import ./counter { Counter }
import ./lane_dice { LaneDice, Rolls }
import ./league { Fixture }
import ./model
import ./promotion { Quota }
import ./ranking { Rank }
import ./rows { GoalRow, Seasons, are_capped, lanes }
import ./scores { Recent, SideOdds }
import ./simulation { MatchOdds }
import ./span as spans { Span }
import ./standings { Standing, Totals, points_for_draw, points_for_win }

part proofs/wide_table

type Row = [i32; lanes]

// One club's line of the table, in each season.
pub data Line { points: Row, difference: Row, scored: Row, lot: Rolls, place: Row }

// A line's counts in one season, without its lot.
pub spec fn Line.rank(self, k: Int) -> Rank {
  require 0 <= k < lanes

  Rank { points: @points[k], difference: @difference[k], scored: @scored[k], lot: 0 }
}

pub spec fn ranks_in(lines: [Line], k: Int) -> [Rank] {
  opaque

  require 0 <= k < lanes
  claim result.size == lines.size and every club, rank in result { rank == lines[club].rank(k) }

  lines.map(line => line.rank(k))
}

// Whether the counts will fit after this many more matches, whatever their scores.
pub spec fn Line.has_room(self, matches: Int) -> Bool {
  room = i32.max_value() - league.max_goals * matches
  every k in 0..lanes {
    @points[k] <= i32.max_value() - 3 * matches
      and @scored[k] <= room
      and -room <= @difference[k] <= room
  }
}

pub fn Line.starting_at(standing: Standing) -> Line {
  claim every k in 0..lanes { result.rank(k) == Rank.of(standing.totals(), 0) }
  claim result.place == [0; lanes]

  Line {
    points: [i32(standing.points); lanes],
    difference: [i32(standing.difference()); lanes],
    scored: [i32(standing.scored); lanes],
    lot: [0; lanes],
    place: [0; lanes],
  }
}

// Starts a line for each club, from the table as it stands.
pub fn restart(edit lines: List<Line>, current: [Standing]) {
  claim lines.size == current.size
  claim every club, line in lines {
    line.place == [0; lanes]
      and every k in 0..lanes { line.rank(k) == Rank.of(current[club].totals(), 0) }
  }

  lines.clear()
  for standing in current { lines.push(Line.starting_at(standing)) }
}

inline fn Line.add(edit self, scored: GoalRow, conceded: GoalRow) {
  claim if (old self).has_room(1) and are_capped(scored) and are_capped(conceded) {
    every k in 0..lanes {
      @rank(k) == (old self).rank(k).plus(Totals.of_match(scored[k], conceded[k]))
    }
  }

  claim @place == old @place

  var earned = [u8(0); lanes], margins = [i8(0); lanes]
  for k in 0..lanes {
    earned[k] = if scored[k] > conceded[k] { points_for_win } else { 0 }
    earned[k] = if scored[k] == conceded[k] { points_for_draw } else { earned[k] }
    margins[k] = i8.wrap(scored[k] -% conceded[k])
  }

  for k in 0..lanes { @points[k] = @points[k] +% i32(earned[k]) }
  for k in 0..lanes { @difference[k] = @difference[k] +% i32(margins[k]) }
  for k in 0..lanes { @scored[k] = @scored[k] +% i32(scored[k]) }
}

// Whether each line has gained what its club does from the first `matches`, in every season.
pub spec fn have_gained(
  lines: [Line],
  start: [Line],
  fixtures: [Fixture],
  odds: [MatchOdds],
  dice: LaneDice,
  matches: Int,
) -> Bool {
  lines.size == start.size and every club, line in lines {
    line.place == start[club].place and every k in 0..lanes {
      line.rank(k)
        == start[club].rank(k).plus(model.gained(fixtures, odds, dice.lane(k), club, matches))
    }
  }
}

// Adds the remaining matches to the table, and sets the seasons that each side won.
pub simd fn play_out(
  edit lines: [Line],
  fixtures: [Fixture],
  odds: SideOdds,
  edit dice: LaneDice,
  edit recent: Recent,
  edit wins: [Seasons],
) {
  proved require odds.source.size == fixtures.size, league.are_between(fixtures, lines.size)
  proved require 2 * fixtures.size <= wins.size,
    every line in lines { line.has_room(fixtures.size) }
  claim have_gained(lines, old lines, fixtures, odds.source, old dice, fixtures.size)
  claim wins.size == (old wins).size and scores.are_wins(wins, odds.source, old dice, fixtures.size)
  claim every k in 0..lanes { dice.lane(k) == (old dice).lane(k).after(2 * fixtures.size) }

  simd512.enable()

  spec start = dice
  scores.draw(odds, edit dice, edit recent, (at, home_goals, away_goals) => {
    invariant have_gained(lines, old lines, fixtures, odds.source, start, at)
    invariant every line in lines { line.has_room(fixtures.size - max(at, 0)) }
    invariant scores.are_wins(wins, odds.source, start, at) and wins.size == (old wins).size

    prove are_capped(home_goals) and are_capped(away_goals)
    spec before = lines
    lines[fixtures[at].home].add(home_goals, away_goals)
    lines[fixtures[at].away].add(away_goals, home_goals)
    proof one_more_match(
      old lines,
      before,
      lines,
      fixtures,
      odds.source,
      start,
      at,
      home_goals,
      away_goals,
    )
    wins[2 * at] = masks.bitmask_x64(k => home_goals[k] > away_goals[k])
    wins[2 * at + 1] = masks.bitmask_x64(k => away_goals[k] > home_goals[k])
    prove scores.are_wins_of(wins[2 * at], wins[2 * at + 1], odds.source, start, at)
  })
}

// Moves the lower of two clubs down a place. `earlier` was listed first, so it wins equal lots.
inline fn compare(edit earlier: Line, edit later: Line) {
  claim earlier == Line { ..old earlier, place: earlier.place }
  claim later == Line { ..old later, place: later.place }
  claim every k in 0..lanes {
    is_up = (old later).beats(old earlier, k)
    earlier.place[k] == (old earlier).place[k] +% (if is_up { 1 } else { 0 })
      and later.place[k] == (old later).place[k] +% (if is_up { 0 } else { 1 })
  }

  for k in 0..lanes {
    by_lot = later.lot[k] > earlier.lot[k]
    by_goals =
      (later.scored[k] > earlier.scored[k]) | ((later.scored[k] == earlier.scored[k]) & by_lot)
    by_difference = (later.difference[k] > earlier.difference[k])
      | ((later.difference[k] == earlier.difference[k]) & by_goals)
    overtakes = (later.points[k] > earlier.points[k])
      | ((later.points[k] == earlier.points[k]) & by_difference)

    earlier.place[k] = earlier.place[k] +% if overtakes { 1 } else { 0 }
    later.place[k] = later.place[k] +% if overtakes { 0 } else { 1 }
  }
}

// One season's table, with the lots that these dice draw.
pub spec fn drawn_in(lines: [Line], dice: LaneDice, k: Int) -> [Rank] {
  require 0 <= k < lanes

  ranking.after_lots(ranks_in(lines, k), dice.lane(k))
}

// Lanes can't each take their own path through a sort, so every pair of clubs is compared, and a
// club's place is the number of clubs above it.
pub simd fn rank(edit lines: [Line], edit dice: LaneDice) {
  proved require lines.size <= i32.max_value(), every line in lines { line.place == [0; lanes] }
  claim lines.size == (old lines).size
  claim every club, line in lines {
    every k in 0..lanes {
      line.place[k] == ranking.place_in(drawn_in(old lines, old dice, k), club)
    }
  }

  for club, edit line in lines {
    invariant every k in 0..lanes { dice.lane(k) == (old dice).lane(k).after(club) }
    invariant every other in 0..club { lines[other].is_placed(old lines, old dice, other, 0) }

    line.lot = dice.roll()
  }

  for later in 1..lines.size {
    invariant are_placed(lines, old lines, old dice, later, 0)

    for earlier in 0..later {
      invariant are_placed(lines, old lines, old dice, later, earlier)

      spec before = lines
      compare(edit lines[..later][earlier], edit lines[later])
      proof one_more_pair(
        before[earlier],
        before[later],
        lines[earlier],
        lines[later],
        old lines,
        old dice,
        earlier,
        later,
      )
    }
  }

  prove every club, line in lines {
    every k in 0..lanes {
      line.place[k] == ranking.place_in(drawn_in(old lines, old dice, k), club)
    }
  } by {
    prove line.is_placed(old lines, old dice, club, lines.size)
  }
}

// Returns the seasons in which a club goes up. Each barred club above it moves it up the line.
inline fn going_up(lines: [Line], quota: Quota, club: Size, span: ProofOnly<Span>) -> Seasons {
  spec run = span.run
  spec clubs = span.run.season.clubs
  proved require quota.is_for(clubs, run.plan.promoted), quota.promoted <= clubs.size
  proved require club < lines.size, lines.size == clubs.size
  proved require every other, line in lines {
    every k in 0..lanes { line.place[k] == run.place(span.end + k, other) }
  }

  claim every k in 0..lanes { has_bit(result, k) == run.goes_up(span.end + k, club) }

  proof spans.quota_decides(span, quota, club)
  place = lines[club].place
  var in_line = copy place
  for at, barred in quota.barred {
    invariant every k in 0..lanes {
      in_line[k] == quota.place_without(at, run.ranks(span.end + k), club)
    }

    if barred == club { return 0 }

    other = lines[barred].place
    for k in 0..lanes {
      in_line[k] = if other[k] < place[k] { in_line[k] -% 1 } else { in_line[k] }
    }
  }

  promoted = i32(quota.promoted)
  masks.bitmask_x64(k => in_line[k] < promoted)
}

pub simd fn count_places(lines: [Line], quota: Quota, edit counted: Counter, in_use: Seasons) {
  spec span = old counted.span
  proved require quota.is_for(span.run.season.clubs, span.run.plan.promoted)
  proved require quota.promoted <= span.run.season.clubs.size
  proved require counted.is_right(0),
    counted.can_take(in_use),
    lines.size == span.run.season.clubs.size
  proved require every club, line in lines {
    every k in 0..lanes { line.place[k] == span.run.place(span.end + k, club) }
  }

  claim counted.is_right(lines.size) and counted.span == span

  for club, line in lines {
    went_up = going_up(lines, quota, club, counted.span)
    counted.add_places(club, line.place, went_up, in_use)
  }
}
