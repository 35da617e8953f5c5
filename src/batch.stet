// Plays seasons side by side, one in each lane of a vector, on all cores.
//
// For each batch of seasons, `scores` draws the goals, a table adds them up and ranks the clubs,
// and a Counter counts what happened. The table is a `byte_table` where that fits, or else a
// `wide_table`.
import parallel
import ./byte_table { ByteTable }
import ./counter { Counter }
import ./lane_dice { LaneDice }
import ./league { League }
import ./model { Run }
import ./ranking
import ./rows { Seasons, lanes }
import ./scores { SideOdds }
import ./simulation { Counts, MatchOdds, Plan }
import ./span { Span }
import ./standings
import ./wide_table

// Plays and counts the batches from `first` up to `end`.
fn play_batches(season: League, odds: SideOdds, plan: Plan, first: Int, end: Int) -> Counter {
  require end - first <= counter.max_batches
  proved require odds.source.size == season.remaining.size

  start = standings.tally(season.clubs.size, season.played)
  var bytes = ByteTable.of(start, season.remaining), lines = List<wide_table.Line>(), misfits = 0
  var counted = Counter(
    season,
    plan.promoted,
    proof_only(
      Span {
        run: Run { season, odds: odds.source, plan },
        first: first * lanes,
        end: first * lanes,
      }
    ),
  )
  var recent = scores.Recent()
  var wins = List.filled(counter.padded_sides(season), Seasons(0))
  for batch in first..end {
    invariant if bytes is some(narrow) {
      narrow.current == start and narrow.remaining == season.remaining
    }

    // The last batch may have more lanes than seasons.
    in_use = Seasons.max_value() >> max(lanes - (plan.seasons - batch * lanes), 0)

    if edit bytes is some(narrow) {
      var dice = LaneDice.for_seasons(plan.seed, batch * lanes)
      if narrow.play_out(odds, edit dice, edit recent, edit wins) {
        narrow.rank(edit dice)
        narrow.count_places(edit counted, in_use)
        counted.end_batch(wins, in_use)
        continue
      }

      // A batch that doesn't fit is played twice, so stop trying if most don't.
      misfits += 1
      if 2 * misfits > batch - first + 16 { bytes = none }
    }

    var dice = LaneDice.for_seasons(plan.seed, batch * lanes)
    wide_table.restart(edit lines, start)
    prove every club, line in lines { line.has_room(season.remaining.size) } by {
      standings.totals_are_limited(season.played, club)
      prove every k in 0..lanes { line.rank(k) == ranking.Rank.of(start[club].totals(), 0) }
    }

    wide_table.play_out(edit lines, season.remaining, odds, edit dice, edit recent, edit wins)
    wide_table.rank(edit lines, edit dice)
    wide_table.count_places(lines, edit counted, in_use)
    counted.end_batch(wins, in_use)
  }

  counted
}

// Shares the batches from `first` up to `end` evenly among `workers`.
fn play_round(
  season: League,
  odds: [MatchOdds],
  plan: Plan,
  first: Int,
  end: Int,
  workers: Int,
) -> List<Counter> {
  require first < end, workers > 0
  proved require odds.size == season.remaining.size

  side_odds = SideOdds.of(odds)
  share = (end - first).ceil_div(workers)
  parallel.filled_by((end - first).ceil_div(share), worker => {
    own_first = first + worker * share
    play_batches(season, side_odds, plan, own_first, min(own_first + share, end))
  })
}

// The seasons are played in rounds, in which each of `workers` takes up to `max_share` batches.
// Only a run of many billions of seasons needs more than one.
pub fn simulate(
  season: League,
  odds: [MatchOdds],
  plan: Plan,
  workers: Int,
  max_share: Int = counter.max_batches,
) -> Counts {
  require odds.size == season.remaining.size, plan.promoted <= season.clubs.size
  require workers > 0, 0 < max_share <= counter.max_batches

  // The counts are made late, so that they can reuse the memory that the first round has freed.
  var counts: Counts? = none, played = 0
  batches = plan.seasons.ceil_div(lanes)
  while played < batches {
    end = min(played + workers * max_share, batches)
    parts = play_round(season, odds, plan, played, end, workers)
    var sum = counts.take() else Counts.zero(season)
    for part in take parts { part.finish(edit sum) }
    (counts, played) = (sum, end)
  }

  counts else Counts.zero(season)
}
