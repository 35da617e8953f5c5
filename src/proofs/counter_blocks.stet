// How a block holds the waiting batches, and what flushing it adds up.
part of counter

spec fn group_of(seasons: Seasons, group: Int) -> Group {
  require 0 <= group < groups_per_batch

  Group.wrap(seasons >> (group_size * group))
}

// Where `cut_into_groups` puts each side of a strip, and the reverse.
spec fn position_of(side: Int) -> Int { side - side % 32 + 2 * (side % 16) + side % 32 / 16 }

spec fn side_at(position: Int) -> Int {
  position - position % 32 + position % 32 / 2 + 16 * (position % 2)
}

spec fn won_in(wins: [[Group; strip_size]], at: Int, position: Int) -> Group {
  if 0 <= at < wins.size and 0 <= position < strip_size { wins[at][position] } else { 0 }
}

// One side's wins that are waiting in a block's first `groups`.
spec fn pending(
  waiting: Block,
  wins: [[Group; strip_size]],
  strip: Int,
  position: Int,
  groups: Int,
) -> Int {
  require groups <= groups_per_block
  claim 0 <= result <= group_size * max(groups, 0)

  if groups <= 0 { return 0 }
  won = won_in(wins, strip * groups_per_block + groups - 1, position)
  pending(waiting, wins, strip, position, groups - 1) + (won & waiting[groups - 1]).count_ones()
}

proof fn same_groups(
  waiting: Block,
  wins: [[Group; strip_size]],
  new_waiting: Block,
  new_wins: [[Group; strip_size]],
  strip: Int,
  position: Int,
  groups: Int,
) {
  require groups <= groups_per_block
  require every group in 0..groups { waiting[group] == new_waiting[group] }
  require every at in strip * groups_per_block..strip * groups_per_block + groups {
    won_in(wins, at, position) == won_in(new_wins, at, position)
  }

  claim pending(waiting, wins, strip, position, groups)
    == pending(new_waiting, new_wins, strip, position, groups)

  if groups > 0 {
    same_groups(waiting, wins, new_waiting, new_wins, strip, position, groups - 1)
  }
}

spec fn are_sums(
  sums: [u16; 32],
  waiting: Block,
  wins: [[Group; strip_size]],
  strip: Int,
  row: Int,
  groups: Int,
) -> Bool {
  groups <= groups_per_block and every k in 0..32 {
    sums[k] == pending(waiting, wins, strip, 32 * row + k, groups)
  }
}

proof fn skip_empty_groups(
  waiting: Block,
  wins: [[Group; strip_size]],
  strip: Int,
  from: Int,
  to: Int,
) {
  require 0 <= from <= to <= groups_per_block, every group in from..to { waiting[group] == 0 }
  decreases to - from
  claim every position in 0..strip_size {
    pending(waiting, wins, strip, position, to) == pending(waiting, wins, strip, position, from)
  }

  if from < to { skip_empty_groups(waiting, wins, strip, from, to - 1) }
}

// Whether a strip's totals have gained the waiting wins, as far as lane `k` of this row.
spec fn is_partly_flushed(
  totals: [u32; strip_size],
  before: [u32; strip_size],
  waiting: Block,
  wins: [[Group; strip_size]],
  strip: Int,
  row: Int,
  k: Int,
) -> Bool {
  every side in 0..strip_size {
    if side / 32 < row or (side / 32 == row and side % 16 < k) {
      totals[side]
        == before[side] +% u32(pending(waiting, wins, strip, position_of(side), groups_per_block))
    } else {
      totals[side] == before[side]
    }
  }
}

spec fn is_flushed(
  totals: [u32; strip_size],
  before: [u32; strip_size],
  waiting: Block,
  wins: [[Group; strip_size]],
  strip: Int,
) -> Bool {
  is_partly_flushed(totals, before, waiting, wins, strip, strip_size / 32, 0)
}

// Whether the first `positions` of a row have this group of each side's wins.
spec fn is_cut(row: [Group; strip_size], wins: [Seasons], group: Int, positions: Int) -> Bool {
  wins.size == strip_size
    and 0 <= group < groups_per_batch
    and positions <= strip_size
    and every position in 0..positions { row[position] == group_of(wins[side_at(position)], group) }
}

spec fn are_cut_up_to(groups: [[Group; strip_size]], wins: [Seasons], row: Int, done: Int) -> Bool {
  groups.size == groups_per_batch and every group in 0..groups_per_batch {
    is_cut(groups[group], wins, group, 32 * if group < done { row + 1 } else { row })
  }
}

// Whether a block has this batch's wins in its first `strips`, and is otherwise as it was.
spec fn has_new_batch(
  now: [[Group; strip_size]],
  before: [[Group; strip_size]],
  wins: [Seasons],
  batch: Int,
  strips: Int,
) -> Bool {
  now.size == before.size and strips * strip_size <= wins.size and every at, row in now {
    strip = at / groups_per_block
    if strip < strips and at % groups_per_block / groups_per_batch == batch {
      is_cut(
        row,
        wins[strip * strip_size..(strip + 1) * strip_size],
        at % groups_per_batch,
        strip_size,
      )
    } else {
      row == before[at]
    }
  }
}

proof fn groups_add_up(won: Seasons, first: Group, second: Group, third: Group, fourth: Group) {
  spec selected = u64(first) | (u64(second) << 16) | (u64(third) << 32) | (u64(fourth) << 48)
  claim (won & selected).count_ones()
    == (group_of(won, 0) & first).count_ones()
      + (group_of(won, 1) & second).count_ones()
      + (group_of(won, 2) & third).count_ones()
      + (group_of(won, 3) & fourth).count_ones()
}
