// Plays seasons side by side, one in each lane of a vector, on all cores.
import parallel
import ./byte_table { ByteTable }
import ./counter { Counter }
import ./lane_dice { LaneDice }
import ./league { League }
import ./rows { Seasons, lanes }
import ./scores { SideOdds }
import ./simulation { Counts, MatchOdds, Plan }
import ./standings
import ./wide_table

// Plays and counts the batches from `first` up to `end`.
fn play_batches(season: League, odds: SideOdds, plan: Plan, first: Int, end: Int) -> Counter {
  require end - first <= counter.max_batches

  start = standings.tally(season.clubs.size, season.played)
  var bytes = ByteTable.of(start, season.remaining), lines = List<wide_table.Line>(), misfits = 0
  var counted = Counter(season, plan.promoted), recent = scores.Recent()
  var wins = List.filled(counter.padded_sides(season), Seasons(0))
  for batch in first..end {
    // The last batch may have more lanes than seasons.
    in_use = Seasons.max_value() >> max(lanes - (plan.seasons - batch * lanes), 0)

    if edit bytes is some(narrow) {
      var dice = LaneDice.for_seasons(plan.seed, batch * lanes)
      if narrow.play_out(odds, edit dice, edit recent, edit wins) {
        narrow.rank(edit dice)
        narrow.count_places(edit counted, in_use)
        counted.end_batch(wins, in_use)
        continue
      }

      // A batch that doesn't fit is played twice, so stop trying if most don't.
      misfits += 1
      if 2 * misfits > batch - first + 16 { bytes = none }
    }

    var dice = LaneDice.for_seasons(plan.seed, batch * lanes)
    lines.clear()
    for standing in start { lines.push(wide_table.Line.starting_at(standing)) }
    wide_table.play_out(edit lines, season.remaining, odds, edit dice, edit recent, edit wins)
    wide_table.rank(edit lines, edit dice)
    wide_table.count_places(lines, edit counted, in_use)
    counted.end_batch(wins, in_use)
  }

  counted
}

// The seasons are shared among `workers`. In each round, each of them plays up to `max_share`
// batches with a Counter of its own.
pub fn simulate(
  season: League,
  odds: [MatchOdds],
  plan: Plan,
  workers: Int,
  max_share: Int = counter.max_batches,
) -> Counts {
  require odds.size == season.remaining.size, plan.promoted <= season.clubs.size
  require workers > 0, 0 < max_share <= counter.max_batches

  side_odds = SideOdds.of(odds)
  batches = plan.seasons.ceil_div(lanes)
  var counts = Counts.zero(season), played = 0
  while played < batches {
    share = min((batches - played).ceil_div(workers), max_share)
    end = played + min(share * workers, batches - played)
    parts = parallel.filled_by((end - played).ceil_div(share), worker => {
      first = played + worker * share
      play_batches(season, side_odds, plan, first, min(first + share, end))
    })

    for part in take parts { part.finish(edit counts) }
    played = end
  }

  counts
}
