// A batch's final tables, in lanes of one byte, so that an instruction serves all 64 seasons.
//
// That's enough for most leagues. Sums stop at the top of a byte, and a batch in which any gets
// there is left to `wide_table`.
import masks
import cpu/simd512
import ./counter { Counter }
import ./dice { Dice }
import ./lane_dice { LaneDice, Rolls }
import ./league { Fixture }
import ./model
import ./promotion { Quota }
import ./ranking { Rank }
import ./rows { GoalRow, Seasons, are_capped, lanes }
import ./scores { Recent, SideOdds }
import ./simulation { MatchOdds }
import ./span as spans { Span }
import ./standings { Standing, Totals, points_for_draw, points_for_win }

part proofs/byte_sums, proofs/byte_places

type Row = [i8; lanes]

// A count is stored as this much more than it is, so that it has a whole byte's range.
const zero = -128
const full = 127

// One club's line of the table, in each season.
data Line { points: Row, difference: Row, scored: Row, place: [u8; lanes] }

// What a club's line is made from.
data Sums { points: Row, scored: Row, conceded: Row }

// A club's counts before the remaining matches, except that each of those starts as a draw.
data Start { points: i8, scored: i8, conceded: i8 }

pub type ByteTable {
  starts: List<Start>,
  fixtures: List<(u8, u8)>,
  sums: List<Sums>,
  lines: List<Line>,

  // Each club that's level with an earlier one in some season, on all but lots.
  tied: List<Size> = [],
  lots: List<Rolls> = [],

  pub readonly current: ProofOnly<List<Standing>>,
  pub readonly remaining: ProofOnly<List<Fixture>>,
}
  claim @current.size <= 255 and @sums.size == @current.size and @lines.size == @current.size
  claim league.are_between(@remaining, @current.size)
  claim are_starts(@starts, @current, @remaining) and are_fixtures(@fixtures, @remaining)

// One season's table, without its lots.
pub spec fn ByteTable.ranks(self, k: Int) -> [Rank] {
  require 0 <= k < lanes
  claim result.size == @current.size

  ranks_in(@lines, k)
}

pub spec fn ByteTable.place(self, club: Int, k: Int) -> Int {
  require 0 <= club < @current.size, 0 <= k < lanes

  @lines[club].place[k]
}

pub spec fn ByteTable.is_like(self, other: ByteTable) -> Bool {
  @current == other.current and @remaining == other.remaining
}

// Returns none if the places, the goals so far or the points that can be won don't fit in a byte.
// Points below zero don't.
pub fn ByteTable.of(current: [Standing], remaining: [Fixture]) -> ByteTable? {
  proved require league.are_between(remaining, current.size)
  claim if result is some(made) { made.current == current and made.remaining == remaining }

  if current.size > 255 { return none }

  var starts = List<Start>()
  left = league.matches_left(current.size, remaining)
  for club, standing in current {
    if standing.points < 0 { return none }
    if zero + standing.points + points_for_win * left[club] > full { return none }
    starts.push(Start {
      points: i8(zero + standing.points + points_for_draw * left[club]),
      scored: try i8.of(zero + standing.scored),
      conceded: try i8.of(zero + standing.conceded),
    })
  }

  blank: Row = [0; lanes]
  ByteTable {
    starts,
    fixtures: remaining.map(fixture => (u8(fixture.home), u8(fixture.away))),
    sums: List.filled(starts.size, Sums { points: blank, scored: blank, conceded: blank }),
    lines: List.filled(starts.size, Line {
      points: blank,
      difference: blank,
      scored: blank,
      place: [0; lanes],
    }),
    current: proof_only(current),
    remaining: proof_only(remaining),
  }
}

// Where the answer doesn't fit, these give the nearest that does.
inline fn plus(a: i8, b: i8) -> i8 { i8((i16(a) + i16(b)).clamp(-128, 127)) }
inline fn minus(a: i8, b: i8) -> i8 { i8((i16(a) - i16(b)).clamp(-128, 127)) }

// `ByteTable.of` saw to it that the points can't overflow.
inline fn Sums.add(edit self, scored: GoalRow, conceded: GoalRow) {
  claim if are_capped(scored) and are_capped(conceded) {
    every k in 0..lanes { @has_added(old self, scored[k], conceded[k], k) }
  }

  var points = copy @points
  for k in 0..lanes {
    points[k] = if scored[k] > conceded[k] {
      points[k] +% (points_for_win - points_for_draw)
    } else {
      points[k]
    }
  }

  for k in 0..lanes {
    @points[k] = if conceded[k] > scored[k] { points[k] -% points_for_draw } else { points[k] }
    @scored[k] = plus(@scored[k], i8.wrap(scored[k]))
    @conceded[k] = plus(@conceded[k], i8.wrap(conceded[k]))
  }
}

inline fn ByteTable.restart(edit self) {
  claim @is_like(old self)
  claim every club, sum in @sums { sum.is_at(@starts[club]) }

  for club, start in @starts {
    @sums[club] = Sums {
      points: [start.points; lanes],
      scored: [start.scored; lanes],
      conceded: [start.conceded; lanes],
    }
  }
}

// Makes the lines from the sums. Returns false if a count may not have fitted.
inline fn ByteTable.make_lines(edit self) -> Bool {
  claim @is_like(old self) and @sums == old @sums
  claim if result {
    every club, sum in @sums {
      every k in 0..lanes { @lines[club].is_exact(sum, k) }
    }
  }

  var highest: Row = [zero; lanes]
  for club, sum in @sums {
    invariant every done in 0..club {
      every k in 0..lanes { highest[k] == full or @lines[done].is_exact(@sums[done], k) }
    }

    var difference: Row = [0; lanes]
    for k in 0..lanes {
      difference[k] = minus(sum.scored[k], sum.conceded[k])
      furthest = max(difference[k], ~difference[k])
      highest[k] = max(max(highest[k], furthest), max(sum.scored[k], sum.conceded[k]))
    }

    @lines[club] = Line { points: sum.points, difference, scored: sum.scored, place: [0; lanes] }
  }

  masks.bitmask_x64(k => highest[k] == full) == 0
}

// Plays the remaining matches, and sets the seasons that each side won. Returns false if a count
// may not have fitted.
pub simd fn ByteTable.play_out(
  edit self,
  odds: SideOdds,
  edit dice: LaneDice,
  edit recent: Recent,
  edit wins: [Seasons],
) -> Bool {
  proved require odds.source.size == @remaining.size, 2 * @remaining.size <= wins.size
  claim @is_like(old self)
  claim wins.size == (old wins).size
    and scores.are_wins(wins, odds.source, old dice, @remaining.size)
  claim every k in 0..lanes {
    dice.lane(k) == (old dice).lane(k).after(2 * @remaining.size)
  }

  // The table either has every count exactly, or is given up.
  claim if result {
    every k in 0..lanes {
      @ranks(k) == model.before_lots(@current, @remaining, odds.source, (old dice).lane(k))
    }
  }

  simd512.enable()

  @restart()
  spec (current, remaining, start) = (@current, @remaining, dice)
  fixtures = @fixtures[..odds.match_count()]
  edit sums = @sums[..]
  edit won = wins[..2 * fixtures.size]
  scores.draw(odds, edit dice, edit recent, (at, home_goals, away_goals) => {
    invariant are_sums(sums, current, remaining, odds.source, start, max(at, 0))
    invariant scores.are_wins(won, odds.source, start, at) and won.size == 2 * remaining.size

    prove are_capped(home_goals) and are_capped(away_goals)
    spec before = sums
    (home, away) = fixtures[at]
    sums[home].add(home_goals, away_goals)
    sums[away].add(away_goals, home_goals)
    proof one_more_match(
      before, sums, current, remaining, odds.source, start, at, home_goals, away_goals,
    )
    won[2 * at] = masks.bitmask_x64(k => home_goals[k] > away_goals[k])
    won[2 * at + 1] = masks.bitmask_x64(k => away_goals[k] > home_goals[k])
    prove scores.are_wins_of(won[2 * at], won[2 * at + 1], odds.source, start, at)
  })

  fits = @make_lines()
  prove every k in 0..lanes {
    if fits {
      ranks_in(@lines, k) == model.before_lots(current, remaining, odds.source, start.lane(k))
    }
  } by {
    lines_are_ranks(@lines, @sums, current, remaining, odds.source, start, k)
  }

  fits
}

// Returns a row that's positive where `line` is ahead of `other`, and 0 where they're level.
inline fn lead(points: Row, difference: Row, scored: Row, other: Line) -> Row {
  claim every k in 0..lanes {
    own = rank_from(points[k], difference[k], scored[k])
    (result[k] > 0) == leads(own, other.rank(k)) and (result[k] == 0) == (own == other.rank(k))
  }

  var by: Row = [0; lanes]
  for k in 0..lanes { by[k] = minus(points[k], other.points[k]) }
  for k in 0..lanes {
    by[k] = if by[k] == 0 { minus(difference[k], other.difference[k]) } else { by[k] }
  }

  for k in 0..lanes {
    by[k] = if by[k] == 0 { minus(scored[k], other.scored[k]) } else { by[k] }
  }

  by
}

// Compares every pair of clubs, as `wide_table.rank` does, but leaves level clubs in their listed
// order. Few batches have any, so lots are only drawn for those.
pub simd fn ByteTable.rank(edit self, edit dice: LaneDice) {
  claim @is_like(old self)
  claim every club in 0..@current.size {
    every k in 0..lanes {
      @place(club, k)
        == ranking.place_in(ranking.after_lots((old self).ranks(k), (old dice).lane(k)), club)
    }
  }

  simd512.enable()

  spec start = @lines
  @tied.clear()
  for later in 0..@lines.size {
    // The clubs so far are ranked among themselves.
    invariant every club in 0..later { @lines[club].is_placed(start, club, later) }

    // Those that need a lot are listed.
    invariant lists_ties(@tied, start, later)

    (points, difference, scored) =
      (@lines[later].points, @lines[later].difference, @lines[later].scored)

    // It starts below all earlier clubs, and swaps with each one that it leads.
    var place = [u8(later); lanes], closest = [u8.max_value(); lanes]
    for at, edit earlier in @lines[..later] {
      invariant every club in 0..later {
        @lines[club].is_placed(start, club, ranking.rivals_met(club, later, at))
      }

      invariant has_risen(place, closest, start, later, at)

      spec (line_was, place_was, closest_was) = (earlier, place, closest)
      by = lead(points, difference, scored, earlier)
      for k in 0..lanes {
        invariant every j in 0..lanes {
          is_swapped = j < k and by[j] > 0
          earlier.place[j] == line_was.place[j] +% (if is_swapped { 1 } else { 0 })
            and place[j] == place_was[j] -% (if is_swapped { 1 } else { 0 })
            and (closest[j] == 0) == (closest_was[j] == 0 or (j < k and by[j] == 0))
        }

        earlier.place[k] = if by[k] > 0 { earlier.place[k] +% 1 } else { earlier.place[k] }
        place[k] = if by[k] > 0 { place[k] -% 1 } else { place[k] }
        closest[k] = min(closest[k], u8.wrap(by[k]))
      }
    }

    @lines[later].place = place
    if masks.bitmask_x64(k => closest[k] == 0) != 0 { @tied.push(later) }
  }

  prove are_settled(@lines, start, dice, 0, 0)

  if not @tied.is_empty() { @draw_lots(edit dice, proof_only(start)) }
  proof all_are_settled(@lines, start, old dice, after_ties(@tied, @tied.size))
}

// Swaps two clubs where they're level, and the later one has the higher lot.
inline fn break_tie(edit earlier: Line, earlier_lot: Rolls, edit later: Line, later_lot: Rolls) {
  claim are_swapped(old earlier, earlier, earlier_lot, old later, later, later_lot)

  by = lead(later.points, later.difference, later.scored, earlier)
  level = masks.bitmask_x64(k => by[k] == 0)
  if level == 0 { return }

  swapped = level & masks.bitmask_x64(k => later_lot[k] > earlier_lot[k])
  for k in 0..lanes {
    earlier.place[k] = earlier.place[k] +% if (swapped >> k) & 1 != 0 { 1 } else { 0 }
    later.place[k] = later.place[k] -% if (swapped >> k) & 1 != 0 { 1 } else { 0 }
  }
}

simd fn ByteTable.draw_lots(edit self, edit dice: LaneDice, start: ProofOnly<List<Line>>) {
  proved require lists_ties(@tied, start, start.size), are_settled(@lines, start, dice, 0, 0)
  claim @is_like(old self) and @tied == old @tied
  claim are_settled(@lines, start, old dice, after_ties(@tied, @tied.size), 0)

  simd512.enable()

  @lots.clear()
  for at, later in @tied {
    invariant are_lots(@lots, old dice, dice)

    // Lots have settled every tie among the clubs up to the last one that was listed.
    invariant are_settled(@lines, start, old dice, after_ties(@tied, at), 0)

    proof skips_the_untied(@lines, start, old dice, after_ties(@tied, at), later)
    while @lots.size <= later { @lots.push(dice.roll()) }

    for earlier in 0..later {
      invariant are_settled(@lines, start, old dice, later, earlier)

      spec before = @lines
      break_tie(edit @lines[..later][earlier], @lots[earlier], edit @lines[later], @lots[later])
      proof one_more_tie(
        before[earlier],
        @lines[earlier],
        @lots[earlier],
        before[later],
        @lines[later],
        @lots[later],
        start,
        old dice,
        earlier,
        later,
      )
    }

    proof meets_itself(@lines[later], start, old dice, later)
  }
}

// Does the same as `wide_table.going_up`.
inline fn going_up(lines: [Line], quota: Quota, club: Size, span: ProofOnly<Span>) -> Seasons {
  spec run = span.run
  spec clubs = span.run.season.clubs
  proved require quota.is_for(clubs, run.plan.promoted), quota.promoted <= clubs.size <= 255
  proved require club < lines.size, lines.size == clubs.size
  proved require every other, line in lines {
    every k in 0..lanes { line.place[k] == run.place(span.end + k, other) }
  }

  claim every k in 0..lanes { has_bit(result, k) == run.goes_up(span.end + k, club) }

  proof spans.quota_decides(span, quota, club)
  place = lines[club].place
  var in_line = copy place
  for at, barred in quota.barred {
    invariant every k in 0..lanes {
      in_line[k] == quota.place_without(at, run.ranks(span.end + k), club)
    }

    if barred == club { return 0 }

    other = lines[barred].place
    for k in 0..lanes {
      in_line[k] = if other[k] < place[k] { in_line[k] -% 1 } else { in_line[k] }
    }
  }

  promoted = u8(quota.promoted)
  masks.bitmask_x64(k => in_line[k] < promoted)
}

pub simd fn ByteTable.count_places(self, quota: Quota, edit counted: Counter, in_use: Seasons) {
  spec span = old counted.span
  proved require quota.is_for(span.run.season.clubs, span.run.plan.promoted)
  proved require quota.promoted <= span.run.season.clubs.size
  proved require counted.is_right(0),
    counted.can_take(in_use),
    @current.size == span.run.season.clubs.size
  proved require every club in 0..@current.size {
    every k in 0..lanes { @place(club, k) == span.run.place(span.end + k, club) }
  }

  claim counted.is_right(@current.size) and counted.span == span

  simd512.enable()

  for club, line in @lines {
    went_up = going_up(@lines, quota, club, counted.span)
    counted.add_byte_places(club, line.place, went_up, in_use)
  }
}
