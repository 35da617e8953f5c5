// Plays seasons side by side, one in each lane of a vector, on all cores.
//
// For each batch of seasons, `scores` draws the goals, a table adds them up and ranks the clubs,
// and a Counter counts what happened. The table is a `byte_table` where that fits, or else a
// `wide_table`.
import parallel
import ./byte_table { ByteTable }
import ./counter { Counter }
import ./dice { Dice }
import ./lane_dice { LaneDice }
import ./league { League }
import ./model { Event, Run }
import ./plain
import ./promotion { Quota }
import ./ranking
import ./rows { Seasons, lanes }
import ./scores { SideOdds }
import ./simulation { Counts, MatchOdds, Plan }
import ./span { Span }
import ./standings { Standing }
import ./wide_table

part proofs/batch

// Plays and counts the batches from `first` up to `end`.
fn play_batches(season: League, odds: SideOdds, plan: Plan, first: Int, end: Int) -> Counter {
  require end - first <= counter.max_batches
  spec run = Run { season, odds: odds.source, plan }
  proved require is_playable(run), 0 <= first < end <= plan.seasons.ceil_div(lanes)
  claim has_counted(result, run, first, end)

  prove every club in 0..season.clubs.size {
    fits_a_lane(standings.totals_from(season.played, club))
  } by {
    standings.totals_are_limited(season.played, club)
  }

  start = standings.table_after(season, season.played)
  prove every club, standing in start { fits_a_lane(standing.totals()) } by {
    standings.table_is_limited(season, club)
  }

  quota = Quota(season.clubs, plan.promoted)
  var bytes = ByteTable.of(start, season.remaining), lines = List<wide_table.Line>(), misfits = 0
  var counted = Counter(season, proof_only(span_of(run, first, first)))
  var wins = List.filled(counter.padded_sides(season), Seasons(0)), recent = scores.Recent()
  for batch in first..end {
    invariant has_counted(counted, run, first, batch) and wins.size == counter.padded_sides(season)
    invariant if bytes is some(narrow) {
      narrow.current == start and narrow.remaining == season.remaining
    }

    // The last batch may have more lanes than seasons.
    in_use = Seasons.max_value() >> max(lanes - (plan.seasons - batch * lanes), 0)
    proof are_in_use(in_use, counted.span)

    if edit bytes is some(narrow) {
      var dice = LaneDice.for_seasons(plan.seed, batch * lanes)
      spec rolled = dice
      if narrow.play_out(odds, edit dice, edit recent, edit wins) {
        proof wins_are_right(wins, rolled, counted.span)
        prove every k in 0..lanes {
          ranking.after_lots(narrow.ranks(k), dice.lane(k)) == run.ranks(batch * lanes + k)
        } by {
          ranks_are_right(start, run, rolled.lane(k))
        }

        narrow.rank(edit dice)
        narrow.count_places(quota, edit counted, in_use)
        counted.end_batch(wins, in_use)
        continue
      }

      // A batch that doesn't fit is played twice, so stop trying if most don't.
      misfits += 1
      if 2 * misfits > batch - first + 16 { bytes = none }
    }

    var dice = LaneDice.for_seasons(plan.seed, batch * lanes)
    spec rolled = dice
    wide_table.restart(edit lines, start)
    prove every club, line in lines { line.has_room(season.remaining.size) } by {
      standings.table_is_limited(season, club)
      prove every k in 0..lanes { line.rank(k) == ranking.Rank.of(start[club].totals(), 0) }
    }

    wide_table.play_out(edit lines, season.remaining, odds, edit dice, edit recent, edit wins)
    proof wins_are_right(wins, rolled, counted.span)
    prove every k in 0..lanes {
      wide_table.drawn_in(lines, dice, k) == run.ranks(batch * lanes + k)
    } by {
      prove wide_table.ranks_in(lines, k)
        == model.before_lots(start, season.remaining, run.odds, rolled.lane(k))
      ranks_are_right(start, run, rolled.lane(k))
    }

    wide_table.rank(edit lines, edit dice)
    wide_table.count_places(lines, quota, edit counted, in_use)
    counted.end_batch(wins, in_use)
  }

  counted
}

// Shares the batches from `first` up to `end` evenly among `workers`. Returns none if the odds
// have no charts.
fn play_round(
  season: League,
  odds: [MatchOdds],
  plan: Plan,
  first: Int,
  end: Int,
  workers: Int,
) -> List<Counter>? {
  require first < end, workers > 0
  spec run = Run { season, odds, plan }
  proved require is_playable(run), 0 <= first, end <= plan.seasons.ceil_div(lanes)
  proved require end - first <= workers * counter.max_batches
  claim if result is some(counted) { have_counted(counted, run, first, end) }

  side_odds = try SideOdds.of(odds)
  share = (end - first).ceil_div(workers)
  parts = parallel.filled_by((end - first).ceil_div(share), worker => {
    own_first = first + worker * share
    prove first <= own_first < end
    play_batches(season, side_odds, plan, own_first, min(own_first + share, end))
  })

  proof shares_join(parts, run, first, end, share)
  parts
}

// The seasons are played in rounds, in which each of `workers` takes up to `max_share` batches.
// Only a run of many billions of seasons needs more than one.
pub fn simulate(
  season: League,
  odds: [MatchOdds],
  plan: Plan,
  workers: Int,
  max_share: Int = counter.max_batches,
) -> Counts {
  require odds.size == season.remaining.size, plan.promoted <= season.clubs.size
  proved require workers > 0, 0 < max_share <= counter.max_batches

  spec run = Run { season, odds, plan }
  claim run.has_counts(result, plan.seasons)

  // Wherever the plain version returns, so does this, and with the same counts.
  claim same as plain.simulate

  // The counts are made late, so that they can reuse the memory that the first round has freed.
  var counts: Counts? = none, played = 0
  batches = plan.seasons.ceil_div(lanes)
  while played < batches {
    invariant if counts is some(sum) {
      run.has_counts(sum, seasons_in(run, played))
    } else {
      played == 0
    }

    end = played + min(workers.saturating_mul(max_share), batches - played)
    parts = play_round(season, odds, plan, played, end, workers)
      else return plain.simulate(season, odds, plan)

    var sum = counts.take() else Counts.zero(season)
    spec all = parts
    for at, part in take parts {
      invariant run.has_counts(sum, start_of(all, at, seasons_in(run, played)))

      part.finish(edit sum)
    }

    (counts, played) = (sum, end)
  }

  all_counts = counts else Counts.zero(season)

  // The plain version claims the same of its counts, and only one set of counts fits.
  proof model.counts_are_unique(run, all_counts, plain.simulate(season, odds, plan))
  all_counts
}
