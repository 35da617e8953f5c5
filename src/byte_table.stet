// A batch's final tables, in lanes of one byte, so that an instruction serves all 64 seasons.
//
// That's enough for most leagues. Sums stop at the top of a byte, and a batch in which any gets
// there is left to `wide_table`.
import masks
import cpu/simd512
import ./counter { Counter }
import ./lane_dice { LaneDice, Rolls }
import ./league { Fixture }
import ./rows { GoalRow, Seasons, lanes }
import ./scores { Recent, SideOdds }
import ./standings { Standing, points_for_draw, points_for_win }

type Row = [i8; lanes]

// A count is stored as this much more than it is, so that it has a whole byte's range.
const zero = -128
const full = 127

// One club's line of the table, in each season.
data Line { points: Row, difference: Row, scored: Row, place: [u8; lanes] }

// What a club's line is made from.
data Sums { points: Row, scored: Row, conceded: Row }

// A club's counts before the remaining matches, except that each of those starts as a draw.
data Start { points: i8, scored: i8, conceded: i8 }

pub type ByteTable {
  starts: List<Start>,
  fixtures: List<(u8, u8)>,
  sums: List<Sums>,
  lines: List<Line>,

  // Each club that's level with an earlier one in some season, on all but lots.
  tied: List<Size> = [],
  lots: List<Rolls> = [],
}

// Returns none if the places, the goals so far or the points that can be won don't fit in a byte.
pub fn ByteTable.of(current: [Standing], remaining: [Fixture]) -> ByteTable? {
  if current.size > 255 { return none }

  var starts = List<Start>()
  left = league.matches_left(current.size, remaining)
  for club, standing in current {
    if zero + standing.points + points_for_win * left[club] > full { return none }
    starts.push(Start {
      points: i8(zero + standing.points + points_for_draw * left[club]),
      scored: try i8.of(zero + standing.scored),
      conceded: try i8.of(zero + standing.conceded),
    })
  }

  blank: Row = [0; lanes]
  ByteTable {
    starts,
    fixtures: remaining.map(fixture => (u8(fixture.home), u8(fixture.away))),
    sums: List.filled(starts.size, Sums { points: blank, scored: blank, conceded: blank }),
    lines: List.filled(starts.size, Line {
      points: blank,
      difference: blank,
      scored: blank,
      place: [0; lanes],
    }),
  }
}

// Where the answer doesn't fit, these give the nearest that does.
inline fn plus(a: i8, b: i8) -> i8 { i8((i16(a) + i16(b)).clamp(-128, 127)) }
inline fn minus(a: i8, b: i8) -> i8 { i8((i16(a) - i16(b)).clamp(-128, 127)) }

// `ByteTable.of` saw to it that the points can't overflow.
inline fn Sums.add(edit self, scored: GoalRow, conceded: GoalRow) {
  var points = copy @points
  for k in 0..lanes {
    points[k] = if scored[k] > conceded[k] {
      points[k] +% (points_for_win - points_for_draw)
    } else {
      points[k]
    }
  }

  for k in 0..lanes {
    @points[k] = if conceded[k] > scored[k] { points[k] -% points_for_draw } else { points[k] }
    @scored[k] = plus(@scored[k], i8.wrap(scored[k]))
    @conceded[k] = plus(@conceded[k], i8.wrap(conceded[k]))
  }
}

inline fn ByteTable.restart(edit self) {
  for club, start in @starts {
    @sums[club] = Sums {
      points: [start.points; lanes],
      scored: [start.scored; lanes],
      conceded: [start.conceded; lanes],
    }
  }
}

// Makes the lines from the sums. Returns false if a count may not have fitted.
inline fn ByteTable.make_lines(edit self) -> Bool {
  var highest: Row = [zero; lanes]
  for club, sum in @sums {
    var difference: Row = [0; lanes]
    for k in 0..lanes {
      difference[k] = minus(sum.scored[k], sum.conceded[k])
      furthest = max(difference[k], ~difference[k])
      highest[k] = max(max(highest[k], furthest), max(sum.scored[k], sum.conceded[k]))
    }

    @lines[club] = Line { points: sum.points, difference, scored: sum.scored, place: [0; lanes] }
  }

  masks.bitmask_x64(k => highest[k] == full) == 0
}

// Plays the remaining matches, and sets the seasons that each side won. Returns false if a count
// may not have fitted.
pub simd fn ByteTable.play_out(
  edit self,
  odds: SideOdds,
  edit dice: LaneDice,
  edit recent: Recent,
  edit wins: [Seasons],
) -> Bool {
  simd512.enable()

  @restart()
  fixtures = @fixtures[..odds.match_count()]
  edit sums = @sums[..]
  edit won = wins[..2 * fixtures.size]
  scores.draw(odds, edit dice, edit recent, (at, home_goals, away_goals) => {
    (home, away) = fixtures[at]
    sums[home].add(home_goals, away_goals)
    sums[away].add(away_goals, home_goals)
    won[2 * at] = masks.bitmask_x64(k => home_goals[k] > away_goals[k])
    won[2 * at + 1] = masks.bitmask_x64(k => away_goals[k] > home_goals[k])
  })

  @make_lines()
}

// Returns a row that's positive where `line` is ahead of `other`, and 0 where they're level.
inline fn lead(points: Row, difference: Row, scored: Row, other: Line) -> Row {
  var by: Row = [0; lanes]
  for k in 0..lanes { by[k] = minus(points[k], other.points[k]) }
  for k in 0..lanes {
    by[k] = if by[k] == 0 { minus(difference[k], other.difference[k]) } else { by[k] }
  }

  for k in 0..lanes {
    by[k] = if by[k] == 0 { minus(scored[k], other.scored[k]) } else { by[k] }
  }

  by
}

// Compares every pair of clubs, as `wide_table.rank` does, but leaves level clubs in their listed
// order. Few batches have any, so lots are only drawn for those.
pub simd fn ByteTable.rank(edit self, edit dice: LaneDice) {
  simd512.enable()

  @tied.clear()
  for later in 0..@lines.size {
    (points, difference, scored) =
      (@lines[later].points, @lines[later].difference, @lines[later].scored)

    // It starts below all earlier clubs, and swaps with each one that it leads.
    var place = [u8(later); lanes], closest = [u8.max_value(); lanes]
    for edit earlier in @lines[..later] {
      by = lead(points, difference, scored, earlier)
      for k in 0..lanes {
        earlier.place[k] = if by[k] > 0 { earlier.place[k] +% 1 } else { earlier.place[k] }
        place[k] = if by[k] > 0 { place[k] -% 1 } else { place[k] }
        closest[k] = min(closest[k], u8.wrap(by[k]))
      }
    }

    @lines[later].place = place
    if masks.bitmask_x64(k => closest[k] == 0) != 0 { @tied.push(later) }
  }

  if not @tied.is_empty() { @draw_lots(edit dice) }
}

// Swaps two clubs where they're level, and the later one has the higher lot.
inline fn break_tie(edit earlier: Line, earlier_lot: Rolls, edit later: Line, later_lot: Rolls) {
  by = lead(later.points, later.difference, later.scored, earlier)
  level = masks.bitmask_x64(k => by[k] == 0)
  if level == 0 { return }

  swapped = level & masks.bitmask_x64(k => later_lot[k] > earlier_lot[k])
  for k in 0..lanes {
    earlier.place[k] = earlier.place[k] +% if (swapped >> k) & 1 != 0 { 1 } else { 0 }
    later.place[k] = later.place[k] -% if (swapped >> k) & 1 != 0 { 1 } else { 0 }
  }
}

simd fn ByteTable.draw_lots(edit self, edit dice: LaneDice) {
  simd512.enable()

  @lots.clear()
  for later in @tied {
    while @lots.size <= later { @lots.push(dice.roll()) }

    for earlier in 0..later {
      break_tie(edit @lines[..later][earlier], @lots[earlier], edit @lines[later], @lots[later])
    }
  }
}

pub simd fn ByteTable.count_places(self, edit counted: Counter, in_use: Seasons) {
  simd512.enable()

  for club, line in @lines { counted.add_byte_places(club, line.place, in_use) }
}
