// Why the batches, the workers and the rounds together count every season once.
part of batch

spec fn is_playable(run: Run) -> Bool {
  run.odds.size == run.season.remaining.size and run.plan.promoted <= run.season.clubs.size
}

spec fn fits_a_lane(totals: standings.Totals) -> Bool {
  max(max(totals.played, totals.points), max(totals.scored, totals.conceded)) <= i32.max_value()
}

// The number of seasons in a run's first `batches`.
spec fn seasons_in(run: Run, batches: Int) -> Int { min(batches * lanes, run.plan.seasons) }

spec fn span_of(run: Run, first: Int, end: Int) -> Span {
  Span { run, first: seasons_in(run, first), end: seasons_in(run, end) }
}

spec fn has_counted(counted: Counter, run: Run, first: Int, end: Int) -> Bool {
  counted.is_right(0) and counted.span == span_of(run, first, end)
}

// The season at which a part has to start, if the first starts at `season`.
spec fn start_of(parts: [Counter], at: Int, season: Int) -> Int {
  require 0 <= at <= parts.size

  if at == 0 { season } else { parts[at - 1].span.end }
}

// Whether the parts have counted these batches between them, each from where the last left off.
spec fn have_counted(parts: [Counter], run: Run, first: Int, end: Int) -> Bool {
  start_of(parts, parts.size, seasons_in(run, first)) == seasons_in(run, end)
    and every at, part in parts {
      part.is_right(0)
        and part.span.run == run
        and part.span.first == start_of(parts, at, seasons_in(run, first))
    }
}

proof fn shares_join(parts: [Counter], run: Run, first: Int, end: Int, share: Int) {
  require first < end, share > 0, parts.size == (end - first).ceil_div(share)
  require every at, part in parts {
    has_counted(part, run, first + at * share, min(first + at * share + share, end))
  }

  claim have_counted(parts, run, first, end)
}

proof fn are_in_use(in_use: Seasons, span: Span) {
  spec left = span.run.plan.seasons - span.end

  require left > 0, in_use == Seasons.max_value() >> max(lanes - left, 0)

  claim span.is_set(in_use, Event {})
}

spec fn are_dice_of(dice: LaneDice, span: Span) -> Bool {
  every k in 0..lanes { dice.lane(k) == span.run.dice(span.end + k) }
}

proof fn wins_are_right(wins: [Seasons], dice: LaneDice, span: Span) {
  spec matches = span.run.season.remaining.size

  require are_dice_of(dice, span), scores.are_wins(wins, span.run.odds, dice, matches)

  claim every side in 0..2 * matches { counter.is_won(wins[side], span, side) }
}

// Adding the drawn results to the current table gives the table of all the results.
proof fn ranks_are_right(current: [Standing], run: Run, dice: Dice) {
  spec (season, fixtures) = (run.season, run.season.remaining)

  require current.size == season.clubs.size
  require every club, standing in current {
    standing.totals() == standings.totals_now(season, club)
  }

  spec ranks = model.before_lots(current, fixtures, run.odds, dice)
  claim ranking.after_lots(ranks, dice.after(2 * fixtures.size))
    == model.final_ranks(season, run.odds, dice)

  rest = model.drawn(fixtures, run.odds, dice)
  prove every club in 0..current.size {
    ranks[club] == ranking.Rank.of(standings.ending_with(season, rest)[club], 0)
  }
}
