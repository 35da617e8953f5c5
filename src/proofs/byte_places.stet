// Why ranking without lots, and then swapping the level clubs, gives each club its place.
//
// Throughout, `start` is the lines before they were ranked.
part of byte_table

spec fn leads(own: Rank, other: Rank) -> Bool {
  if own.points != other.points { return own.points > other.points }
  if own.difference != other.difference { return own.difference > other.difference }
  own.scored > other.scored
}

// Whether a club's line counts those of the first `rivals` that are above it without lots.
spec fn Line.is_placed(self, start: [Line], club: Int, rivals: Int) -> Bool {
  opaque
  0 <= club < start.size and every k in 0..lanes {
    @rank(k) == ranks_in(start, k)[club]
      and @place[k] == ranking.above_among(ranks_in(start, k), club, rivals)
  }
}

spec fn is_level_with_none(ranks: [Rank], club: Int, rivals: Int) -> Bool {
  require 0 <= club < ranks.size, rivals <= ranks.size

  rivals <= 0 or (ranks[rivals - 1] != ranks[club] and is_level_with_none(ranks, club, rivals - 1))
}

// Whether `later` has risen above those of the first `rivals` that it leads, and has noted any
// ties.
spec fn has_risen(
  place: [u8; lanes],
  closest: [u8; lanes],
  start: [Line],
  later: Int,
  rivals: Int,
) -> Bool {
  opaque
  0 <= rivals <= later < start.size and every k in 0..lanes {
    ranks = ranks_in(start, k)
    place[k] == later - rivals + ranking.above_among(ranks, later, rivals)
      and (closest[k] == 0 or is_level_with_none(ranks, later, rivals))
  }
}

// Whether a club is level with no earlier one, in any season.
spec fn has_no_tie(start: [Line], club: Int) -> Bool {
  opaque
  0 <= club < start.size
    and every k in 0..lanes { is_level_with_none(ranks_in(start, k), club, club) }
}

spec fn have_no_ties(start: [Line], first: Int, end: Int) -> Bool {
  every club in first..end { has_no_tie(start, club) }
}

// The club after the last of the first `count` that are tied.
spec fn after_ties(tied: [Size], count: Int) -> Int {
  require 0 <= count <= tied.size

  if count == 0 { 0 } else { tied[count - 1] + 1 }
}

// Whether `tied` has, in order, every one of the first `clubs` that's level with an earlier one.
spec fn lists_ties(tied: [Size], start: [Line], clubs: Int) -> Bool {
  after_ties(tied, tied.size) <= clubs
    and have_no_ties(start, after_ties(tied, tied.size), clubs)
    and every at, club in tied {
      after_ties(tied, at) <= club < clubs and have_no_ties(start, after_ties(tied, at), club)
    }
}

spec fn are_lots(lots: [Rolls], first: LaneDice, now: LaneDice) -> Bool {
  (every k in 0..lanes { now.lane(k) == first.lane(k).after(lots.size) })
    and every club, lot in lots { is_lot(lot, first, club) }
}

spec fn is_lot(lot: Rolls, dice: LaneDice, club: Int) -> Bool {
  every k in 0..lanes { lot[k] == dice.lane(k).after(club).face() }
}

// A club's place, if lots settle only its ties with the first `rivals`.
spec fn settled_place(ranks: [Rank], dice: Dice, club: Int, rivals: Int) -> Int {
  ranking.above_among(ranking.after_lots(ranks, dice), club, rivals)
    + ranking.above_among(ranks, club, ranks.size)
    - ranking.above_among(ranks, club, rivals)
}

spec fn Line.is_settled(self, start: [Line], dice: LaneDice, club: Int, rivals: Int) -> Bool {
  opaque
  0 <= club < start.size and every k in 0..lanes {
    @rank(k) == ranks_in(start, k)[club]
      and @place[k] == settled_place(ranks_in(start, k), dice.lane(k), club, rivals)
  }
}

spec fn are_settled(
  lines: [Line],
  start: [Line],
  dice: LaneDice,
  later: Int,
  earlier: Int,
) -> Bool {
  lines.size == start.size and every club, line in lines {
    line.is_settled(start, dice, club, ranking.rivals_met(club, later, earlier))
  }
}

spec fn are_swapped(
  first: Line,
  new_first: Line,
  first_lot: Rolls,
  second: Line,
  new_second: Line,
  second_lot: Rolls,
) -> Bool {
  new_first == Line { ..first, place: new_first.place }
    and new_second == Line { ..second, place: new_second.place }
    and every k in 0..lanes {
      is_swapped = second.rank(k) == first.rank(k) and second_lot[k] > first_lot[k]
      new_first.place[k] == first.place[k] +% (if is_swapped { 1 } else { 0 })
        and new_second.place[k] == second.place[k] -% (if is_swapped { 1 } else { 0 })
    }
}

// In one season, a pair's lots only change their places if they're level.
proof fn lots_swap_a_pair(ranks: [Rank], dice: Dice, earlier: Int, later: Int) {
  require 0 <= earlier < later < ranks.size, ranks[earlier].lot == ranks[later].lot

  spec swaps =
    Int(ranks[later] == ranks[earlier] and dice.after(later).face() > dice.after(earlier).face())
  spec first = settled_place(ranks, dice, earlier, later + 1)
  spec second = settled_place(ranks, dice, later, earlier + 1)
  claim first == settled_place(ranks, dice, earlier, later) + swaps and first <= ranks.size
  claim second == settled_place(ranks, dice, later, earlier) - swaps and second >= 0
}

proof fn one_more_tie(
  first: Line,
  new_first: Line,
  first_lot: Rolls,
  second: Line,
  new_second: Line,
  second_lot: Rolls,
  start: [Line],
  dice: LaneDice,
  earlier: Int,
  later: Int,
) {
  require 0 <= earlier < later < start.size <= 255
  require first.is_settled(start, dice, earlier, later),
    second.is_settled(start, dice, later, earlier)
  require is_lot(first_lot, dice, earlier), is_lot(second_lot, dice, later)
  require are_swapped(first, new_first, first_lot, second, new_second, second_lot)
  claim new_first.is_settled(start, dice, earlier, later + 1)
  claim new_second.is_settled(start, dice, later, earlier + 1)

  prove every k in 0..lanes {
    new_first.place[k] == settled_place(ranks_in(start, k), dice.lane(k), earlier, later + 1)
      and new_second.place[k] == settled_place(ranks_in(start, k), dice.lane(k), later, earlier + 1)
  } by {
    lots_swap_a_pair(ranks_in(start, k), dice.lane(k), earlier, later)
  }
}

proof fn meets_itself(line: Line, start: [Line], dice: LaneDice, club: Int) {
  require line.is_settled(start, dice, club, club)
  claim line.is_settled(start, dice, club, club + 1)
}

// In one season, lots change nothing between a club and those that it isn't level with.
proof fn lots_leave_the_untied(ranks: [Rank], dice: Dice, later: Int, rivals: Int, club: Int) {
  require 0 <= rivals <= later < ranks.size, is_level_with_none(ranks, later, rivals)
  require every rank in ranks { rank.lot == 0 }
  claim settled_place(ranks, dice, later, rivals) == settled_place(ranks, dice, later, 0)
  claim if 0 <= club < rivals {
    settled_place(ranks, dice, club, later + 1) == settled_place(ranks, dice, club, later)
  }

  if rivals > 0 { lots_leave_the_untied(ranks, dice, later, rivals - 1, club) }
}

proof fn skips_one(line: Line, start: [Line], dice: LaneDice, club: Int, later: Int) {
  require has_no_tie(start, later)
  require line.is_settled(start, dice, club, ranking.rivals_met(club, later, 0))
  claim line.is_settled(start, dice, club, ranking.rivals_met(club, later + 1, 0))

  prove every k in 0..lanes {
    line.place[k] == settled_place(
      ranks_in(start, k),
      dice.lane(k),
      club,
      ranking.rivals_met(club, later + 1, 0),
    )
  } by {
    lots_leave_the_untied(ranks_in(start, k), dice.lane(k), later, later, club)
  }
}

proof fn skips_the_untied(lines: [Line], start: [Line], dice: LaneDice, first: Int, end: Int) {
  require first <= end, are_settled(lines, start, dice, first, 0), have_no_ties(start, first, end)
  decreases end - first
  claim are_settled(lines, start, dice, end, 0)

  if first < end {
    skips_the_untied(lines, start, dice, first, end - 1)
    prove every club, line in lines {
      line.is_settled(start, dice, club, ranking.rivals_met(club, end, 0))
    } by {
      skips_one(line, start, dice, club, end - 1)
    }
  }
}

proof fn all_are_settled(lines: [Line], start: [Line], dice: LaneDice, first: Int) {
  require first <= start.size, are_settled(lines, start, dice, first, 0)
  require have_no_ties(start, first, start.size)
  claim every club in 0..lines.size {
    every k in 0..lanes {
      lines[club].place[k]
        == ranking.place_in(ranking.after_lots(ranks_in(start, k), dice.lane(k)), club)
    }
  } by {
    skips_the_untied(lines, start, dice, first, start.size)
    prove lines[club].is_settled(start, dice, club, start.size)
    ranking.all_rivals_give_the_place(ranking.after_lots(ranks_in(start, k), dice.lane(k)), club)
  }
}
