// Why a Counter has exactly the counts of its span, and none of its sums wraps.
part of counter

spec fn Counter.has_its_shape(self) -> Bool {
  (season, plan) = (@span.run.season, @span.run.plan)
  @places.size == season.clubs.size
    and @selections.size == @places.size + 1
    and @waiting_wins.size == padded_sides(season) / strip_size * groups_per_block
    and 0 <= @span.first <= @span.end <= plan.seasons
    and @span.end - @span.first <= max_batches * lanes
}

// The club whose promotions a selection has. The last has all seasons.
spec fn Counter.club_at(self, at: Int) -> Int? {
  if at < @places.size { at } else { none }
}

// Like `is_right(0)`, with this many batches waiting, which may be a whole block.
spec fn Counter.has_waiting(self, batches: Int) -> Bool {
  @has_its_shape()
    and (every club, bands in @places { are_places(bands, @span, club) })
    and every at, selection in @selections {
      selection.is_right(@waiting_wins, batches, @span, @club_at(at), false)
    }
}

spec fn win_of(side: Int, went_up: Int?) -> Event {
  Event { went_up, ended: (side / 2, if side % 2 == 0 { 0 } else { 2 }) }
}

spec fn Selection.wins_of(self, wins: [[Group; strip_size]], batches: Int, side: Int) -> Int {
  require 0 <= side < @wins.size * strip_size, batches <= batches_per_block

  (strip, at) = (side / strip_size, side % strip_size)
  @wins[strip][at] + pending(@waiting, wins, strip, position_of(at), groups_per_batch * batches)
}

spec fn Selection.batch(self, batch: Int) -> Seasons {
  require 0 <= batch < batches_per_block

  first = groups_per_batch * batch
  u64(@waiting[first])
    | (u64(@waiting[first + 1]) << 16)
    | (u64(@waiting[first + 2]) << 32)
    | (u64(@waiting[first + 3]) << 48)
}

// Whether a selection has its span's counts. If it `has_next`, it also has its seasons of the next
// batch, whose wins are still to come.
spec fn Selection.is_right(
  self,
  wins: [[Group; strip_size]],
  batches: Int,
  span: Span,
  went_up: Int?,
  has_next: Bool,
) -> Bool {
  opaque
  filled = batches + Int(has_next)
  0 <= batches
    and filled <= batches_per_block
    and wins.size == @wins.size * groups_per_block
    and 2 * span.run.season.remaining.size <= @wins.size * strip_size
    and @seasons == (if has_next { span.next() } else { span }).times(Event { went_up })
    and (if has_next { span.is_set(@batch(batches), Event { went_up }) })
    and (every group in groups_per_batch * filled..groups_per_block { @waiting[group] == 0 })
    and every side in 0..2 * span.run.season.remaining.size {
      @wins_of(wins, batches, side) == span.times(win_of(side, went_up))
    }
}

spec fn Selection.has_added(self, before: Selection, seasons: Seasons, batch: Int) -> Bool {
  @wins == before.wins
    and @seasons == before.seasons + seasons.count_ones()
    and every group in 0..groups_per_block {
      @waiting[group]
        == if group / groups_per_batch == batch {
          group_of(seasons, group % groups_per_batch)
        } else {
          before.waiting[group]
        }
    }
}

proof fn adding_a_batch(
  before: Selection,
  now: Selection,
  wins: [[Group; strip_size]],
  batch: Int,
  span: Span,
  went_up: Int?,
  seasons: Seasons,
) {
  require 0 <= batch < batches_per_block, span.first <= span.end <= span.run.plan.seasons
  require before.is_right(wins, batch, span, went_up, false), now.has_added(before, seasons, batch)
  require span.is_set(seasons, Event { went_up })
  claim now.is_right(wins, batch, span, went_up, true)

  spans.a_set_adds_its_size(span, seasons, Event { went_up })
  prove now.batch(batch) == seasons
  prove every side in 0..2 * span.run.season.remaining.size {
    now.wins_of(wins, batch, side) == before.wins_of(wins, batch, side)
  } by {
    same_groups(
      before.waiting,
      wins,
      now.waiting,
      wins,
      side / strip_size,
      position_of(side % strip_size),
      groups_per_batch * batch,
    )
  }
}

proof fn one_more_club(before: Counter, now: Counter, went_up: Seasons, club: Int) {
  require before.is_right(club), 0 <= club < before.places.size
  require now == Counter { ..before, places: now.places, selections: now.selections }
  require now.places.size == before.places.size, now.selections.size == before.selections.size
  require every at in 0..now.places.size { at == club or now.places[at] == before.places[at] }
  require every at in 0..now.selections.size {
    at == club or now.selections[at] == before.selections[at]
  }

  require are_places(now.places[club], now.span.next(), club)
  require now.selections[club].has_added(before.selections[club], went_up, now.waiting_batches)
  require now.span.is_set(went_up, Event { went_up: club })
  claim now.is_right(club + 1)

  adding_a_batch(
    before.selections[club],
    now.selections[club],
    now.waiting_wins,
    now.waiting_batches,
    now.span,
    club,
    went_up,
  )
}

proof fn flushing_keeps_the_counts(
  before: Selection,
  now: Selection,
  wins: [[Group; strip_size]],
  batches: Int,
  span: Span,
  went_up: Int?,
) {
  require before.is_right(wins, batches, span, went_up, false),
    span.end - span.first <= max_batches * lanes
  require now.seasons == before.seasons,
    now.waiting == [0; groups_per_block],
    now.wins.size == before.wins.size
  require every strip, totals in now.wins {
    is_flushed(totals, before.wins[strip], before.waiting, wins, strip)
  }

  claim now.is_right(wins, 0, span, went_up, false)
}

proof fn a_side_gains_its_wins(
  own: Selection,
  before: [[Group; strip_size]],
  now: [[Group; strip_size]],
  wins: [Seasons],
  batch: Int,
  side: Int,
) {
  require 0 <= batch < batches_per_block, 0 <= side < own.wins.size * strip_size
  require now.size == own.wins.size * groups_per_block,
    has_new_batch(now, before, wins, batch, own.wins.size)
  claim own.wins_of(now, batch + 1, side)
    == own.wins_of(before, batch, side) + (wins[side] & own.batch(batch)).count_ones()

  (strip, position, group) =
    (side / strip_size, position_of(side % strip_size), groups_per_batch * batch)
  first = strip * groups_per_block + group
  prove 0 <= position < strip_size and side_at(position) == side % strip_size
  same_groups(own.waiting, before, own.waiting, now, strip, position, group)

  prove won_in(now, first, position) == group_of(wins[side], 0)
    and won_in(now, first + 1, position) == group_of(wins[side], 1)
  prove won_in(now, first + 2, position) == group_of(wins[side], 2)
    and won_in(now, first + 3, position) == group_of(wins[side], 3)
  unfold pending(own.waiting, now, strip, position, group + 4) 4
  groups_add_up(
    wins[side],
    own.waiting[group],
    own.waiting[group + 1],
    own.waiting[group + 2],
    own.waiting[group + 3],
  )
}

proof fn ending_a_batch(
  own: Selection,
  before: [[Group; strip_size]],
  now: [[Group; strip_size]],
  wins: [Seasons],
  batch: Int,
  span: Span,
  went_up: Int?,
) {
  require span.first <= span.end <= span.run.plan.seasons,
    own.is_right(before, batch, span, went_up, true)
  require has_new_batch(now, before, wins, batch, before.size / groups_per_block)
  require 2 * span.run.season.remaining.size <= wins.size
  require every side in 0..2 * span.run.season.remaining.size { is_won(wins[side], span, side) }
  claim own.is_right(now, batch + 1, span.next(), went_up, false)

  prove every side in 0..2 * span.run.season.remaining.size {
    own.wins_of(now, batch + 1, side) == span.next().times(win_of(side, went_up))
  } by {
    a_side_gains_its_wins(own, before, now, wins, batch, side)
    wins_in_a_selection(wins[side], own.batch(batch), span, went_up, side)
  }
}

proof fn wins_in_a_selection(
  won: Seasons,
  selected: Seasons,
  span: Span,
  went_up: Int?,
  side: Int,
) {
  require span.first <= span.end <= span.run.plan.seasons
  require is_won(won, span, side), span.is_set(selected, Event { went_up })
  claim span.next().times(win_of(side, went_up))
    == span.times(win_of(side, went_up)) + (won & selected).count_ones()

  spans.a_set_adds_its_size(span, won & selected, win_of(side, went_up))
}

proof fn batch_is_counted(before: Counter, now: Counter, wins: [Seasons], in_use: Seasons) {
  spec clubs = before.places.size
  spec batch = before.waiting_batches

  require before.is_right(clubs), before.can_take(in_use), before.are_wins(wins)
  require now.span == before.span.next(), now.places == before.places
  require has_new_batch(
    now.waiting_wins,
    before.waiting_wins,
    wins,
    batch,
    before.waiting_wins.size / groups_per_block,
  )
  require now.selections.size == clubs + 1,
    every at in 0..clubs { now.selections[at] == before.selections[at] }
  require now.selections[clubs].has_added(before.selections[clubs], in_use, batch)

  claim now.has_waiting(batch + 1)

  adding_a_batch(
    before.selections[clubs],
    now.selections[clubs],
    before.waiting_wins,
    batch,
    before.span,
    none,
    in_use,
  )
  prove every at, selection in now.selections {
    selection.is_right(now.waiting_wins, batch + 1, now.span, now.club_at(at), false)
  } by {
    ending_a_batch(
      selection,
      before.waiting_wins,
      now.waiting_wins,
      wins,
      batch,
      before.span,
      now.club_at(at),
    )
  }
}

// Whether a selection has its span's counts, with none waiting.
spec fn Selection.is_final(self, span: Span, went_up: Int?) -> Bool {
  @seasons == span.times(Event { went_up })
    and 2 * span.run.season.remaining.size <= @wins.size * strip_size
    and every side in 0..2 * span.run.season.remaining.size {
      @wins[side / strip_size][side % strip_size] == span.times(win_of(side, went_up))
    }
}

proof fn flushed_is_final(own: Selection, wins: [[Group; strip_size]], span: Span, went_up: Int?) {
  require own.is_right(wins, 0, span, went_up, false)
  claim own.is_final(span, went_up)
}

spec fn are_outcomes(
  counted: ByOutcome,
  run: Run,
  went_up: Int?,
  fixture: Int,
  seasons: Int,
) -> Bool {
  counted[0] == run.times(Event { went_up, ended: (fixture, 0) }, 0, seasons)
    and counted[1] == run.times(Event { went_up, ended: (fixture, 1) }, 0, seasons)
    and counted[2] == run.times(Event { went_up, ended: (fixture, 2) }, 0, seasons)
}

// A match's draws are the seasons that neither side won.
proof fn gives_outcomes(own: Selection, span: Span, went_up: Int?, fixture: Int) {
  require own.is_final(span, went_up),
    0 <= span.first <= span.end,
    0 <= fixture < span.run.season.remaining.size

  spec totals = own.wins[2 * fixture / strip_size]
  spec home = totals[2 * fixture % strip_size]
  spec away = totals[2 * fixture % strip_size + 1]
  claim gain_of(span, went_up, fixture, 0) == home and gain_of(span, went_up, fixture, 2) == away
  claim gain_of(span, went_up, fixture, 1) == own.seasons - home - away

  prove own.wins[(2 * fixture + 1) / strip_size][(2 * fixture + 1) % strip_size]
    == span.times(win_of(2 * fixture + 1, went_up))
}

spec fn gain_of(span: Span, went_up: Int?, fixture: Int, outcome: Int) -> Int {
  event = Event { went_up, ended: (fixture, outcome) }
  span.run.times(event, 0, span.end) - span.run.times(event, 0, span.first)
}
