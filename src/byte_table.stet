// A batch's final tables, in lanes of one byte, so that an instruction serves all 64 seasons.
//
// That's enough for most leagues. Sums stop at the top of a byte, and a batch in which any gets
// there is left to `wide_table`.
import masks
import cpu/simd512
import ./counter { Counter }
import ./lane_dice { LaneDice, Rolls }
import ./rows { GoalRow, Seasons, Side, lanes }
import ./standings { Standing, points_for_draw, points_for_win }

type Row = [i8; lanes]

// A count is stored as this much more than it is, so that it has a whole byte's range.
const zero = -128
const full = 127

// One club's line of the table, in each season.
data Line { points: Row, difference: Row, scored: Row, place: [u8; lanes] }

// A club's counts before the remaining matches, and its sides in them.
data Club { points: i8, scored: i8, conceded: i8, sides: List<Side> }

// `tied` has each club that's level with an earlier one in some season, on all but lots.
pub type ByteTable { clubs: List<Club>, lines: List<Line>, tied: List<Size>, lots: List<Rolls> }

// Returns none if the places, the goals so far or the points that can be won don't fit in a byte.
pub fn ByteTable.starting_at(start: [Standing], sides: [List<Side>]) -> ByteTable? {
  if start.size > 255 { return none }

  var clubs = List<Club>()
  for club, standing in start {
    if zero + standing.points + points_for_win * sides[club].size > full { return none }
    clubs.push(Club {
      points: i8(zero + standing.points),
      scored: try i8.of(zero + standing.scored),
      conceded: try i8.of(zero + standing.conceded),
      sides: sides[club],
    })
  }

  blank = Line { points: [0; lanes], difference: [0; lanes], scored: [0; lanes], place: [0; lanes] }
  ByteTable { clubs, lines: List.filled(start.size, blank), tied: [], lots: [] }
}

// Where the answer doesn't fit, these give the nearest that does.
inline fn plus(a: i8, b: i8) -> i8 { i8((i16(a) + i16(b)).clamp(-128, 127)) }
inline fn minus(a: i8, b: i8) -> i8 { i8((i16(a) - i16(b)).clamp(-128, 127)) }

// Adds up each club's remaining matches, and sets the seasons that each side won. Returns false if
// a sum may not have fitted.
pub simd fn ByteTable.add_up(edit self, goals: [GoalRow], edit wins: [Seasons]) -> Bool {
  require goals.size % 2 == 0, goals.size <= wins.size

  simd512.enable()

  var highest: Row = [zero; lanes]
  for number, club in @clubs {
    // Each match starts as a draw. `starting_at` saw to it that the points can't overflow.
    var points = [i8(club.points + points_for_draw * club.sides.size); lanes]
    var scored = [club.scored; lanes], conceded = [club.conceded; lanes]
    for side in club.sides {
      (own, other) = (goals[side], goals[side ^ 1])
      wins[side] = masks.bitmask_x64(k => own[k] > other[k])
      for k in 0..lanes {
        points[k] = points[k]
          +% if own[k] > other[k] { points_for_win - points_for_draw } else { 0 }
        points[k] = points[k] -% if own[k] < other[k] { points_for_draw } else { 0 }
        scored[k] = plus(scored[k], i8.wrap(own[k]))
        conceded[k] = plus(conceded[k], i8.wrap(other[k]))
      }
    }

    var difference: Row = [0; lanes]
    for k in 0..lanes {
      difference[k] = minus(scored[k], conceded[k])
      furthest = max(difference[k], ~difference[k])
      highest[k] = max(max(highest[k], furthest), max(scored[k], conceded[k]))
    }

    edit line = @lines[number]
    (line.points, line.difference, line.scored) = (points, difference, scored)
  }

  masks.bitmask_x64(k => highest[k] == full) == 0
}

// Returns a row that's positive where `line` is ahead of `other`, and 0 where they're level.
inline fn lead(points: Row, difference: Row, scored: Row, other: Line) -> Row {
  var by: Row = [0; lanes]
  for k in 0..lanes { by[k] = minus(points[k], other.points[k]) }
  for k in 0..lanes {
    by[k] = if by[k] == 0 { minus(difference[k], other.difference[k]) } else { by[k] }
  }

  for k in 0..lanes {
    by[k] = if by[k] == 0 { minus(scored[k], other.scored[k]) } else { by[k] }
  }

  by
}

// Compares every pair of clubs, as `wide_table.rank` does, but leaves level clubs in their listed
// order. Few batches have any, so lots are only drawn for those.
pub simd fn ByteTable.rank(edit self, edit dice: LaneDice) {
  simd512.enable()

  @tied.clear()
  for later in 0..@lines.size {
    (points, difference, scored) =
      (@lines[later].points, @lines[later].difference, @lines[later].scored)

    // It starts below all earlier clubs, and swaps with each one that it leads.
    var place = [u8(later); lanes], closest = [u8.max_value(); lanes]
    for edit earlier in @lines[..later] {
      by = lead(points, difference, scored, earlier)
      for k in 0..lanes {
        earlier.place[k] = earlier.place[k] +% if by[k] > 0 { 1 } else { 0 }
        place[k] = place[k] -% if by[k] > 0 { 1 } else { 0 }
        closest[k] = min(closest[k], u8.wrap(by[k]))
      }
    }

    @lines[later].place = place
    if masks.bitmask_x64(k => closest[k] == 0) != 0 { @tied.push(later) }
  }

  if not @tied.is_empty() { @draw_lots(edit dice) }
}

// Swaps two clubs where they're level, and the later one has the higher lot.
inline fn break_tie(edit earlier: Line, earlier_lot: Rolls, edit later: Line, later_lot: Rolls) {
  by = lead(later.points, later.difference, later.scored, earlier)
  level = masks.bitmask_x64(k => by[k] == 0)
  if level == 0 { return }

  swapped = level & masks.bitmask_x64(k => later_lot[k] > earlier_lot[k])
  for k in 0..lanes {
    earlier.place[k] = earlier.place[k] +% if (swapped >> k) & 1 != 0 { 1 } else { 0 }
    later.place[k] = later.place[k] -% if (swapped >> k) & 1 != 0 { 1 } else { 0 }
  }
}

simd fn ByteTable.draw_lots(edit self, edit dice: LaneDice) {
  simd512.enable()

  @lots.clear()
  for later in @tied {
    while @lots.size <= later { @lots.push(dice.roll()) }

    for earlier in 0..later {
      break_tie(edit @lines[..later][earlier], @lots[earlier], edit @lines[later], @lots[later])
    }
  }
}

pub simd fn ByteTable.count_places(self, edit counted: Counter, in_use: Seasons) {
  simd512.enable()

  for club, line in @lines { counted.add_byte_places(club, line.place, in_use) }
}
