// Plays seasons side by side, one in each lane of a vector, on all cores.
//
// Sums use wrapping operators to do without guards: `league.max_matches` keeps them inside an i32.
import masks
import parallel
import ./counter { Counter }
import ./dice { Dice }
import ./league { League }
import ./poisson { GoalOdds }
import ./rows { Seasons, lanes }
import ./simulation { Counts, MatchOdds, Plan }
import ./standings { Standing, points_for_draw, points_for_win }

type Row = [i32; lanes]
type Rolls = [u32; lanes]

// Each lane is the `Dice` of one season.
data LaneDice { a: Rolls, b: Rolls, c: Rolls, d: Rolls }

fn LaneDice.for_seasons(seed: Int, first: Int) -> LaneDice {
  var all = LaneDice { a: [0; lanes], b: [0; lanes], c: [0; lanes], d: [0; lanes] }
  for k in 0..lanes {
    one = Dice.for_season(seed, first + k)
    (all.a[k], all.b[k], all.c[k], all.d[k]) = (one.a, one.b, one.c, one.d)
  }

  all
}

inline fn LaneDice.roll(edit self) -> Rolls {
  var rolls: Rolls = [0; lanes]
  for k in 0..lanes {
    (a, b) = (@a[k], @b[k])
    (c, d) = (@c[k] ^ a, @d[k] ^ b)
    rolls[k] = (a +% @d[k]).rotate_left(7) +% a
    @a[k] = a ^ d
    @b[k] = b ^ c
    @c[k] = c ^ (b <<% 9)
    @d[k] = d.rotate_left(11)
  }

  rolls
}

inline fn draw_goals(odds: GoalOdds, edit dice: LaneDice) -> Row {
  rolls = dice.roll()
  var highest: u32 = 0, goals: Row = [0; lanes]
  for k in 0..lanes { highest = max(highest, rolls[k]) }

  for threshold in odds.thresholds {
    if highest < threshold { break }
    for k in 0..lanes {
      goals[k] = goals[k] +% if rolls[k] >= threshold { 1 } else { 0 }
    }
  }

  goals
}

// One club's line of the table, in each season.
data Line { points: Row, difference: Row, scored: Row, lot: Rolls, place: Row }

fn Line.starting_at(standing: Standing) -> Line {
  Line {
    points: [i32(standing.points); lanes],
    difference: [i32(standing.difference()); lanes],
    scored: [i32(standing.scored); lanes],
    lot: [0; lanes],
    place: [0; lanes],
  }
}

inline fn Line.add(edit self, scored: Row, conceded: Row) {
  for k in 0..lanes {
    margin = scored[k] -% conceded[k]
    earned: i32 = if margin > 0 {
      points_for_win
    } else if margin == 0 {
      points_for_draw
    } else {
      0
    }

    @points[k] = @points[k] +% earned
    @difference[k] = @difference[k] +% margin
    @scored[k] = @scored[k] +% scored[k]
  }
}

// Adds the remaining matches to the table, and returns the seasons that each side won.
simd fn play_out(
  season: League,
  odds: [MatchOdds],
  edit lines: [Line],
  edit dice: LaneDice,
) -> List<Seasons> {
  require odds.size == season.remaining.size

  var wins = List.filled(counter.padded_sides(season), Seasons(0))
  for at, fixture in season.remaining {
    home_goals = draw_goals(odds[at].home, edit dice)
    away_goals = draw_goals(odds[at].away, edit dice)
    lines[fixture.home].add(home_goals, away_goals)
    lines[fixture.away].add(away_goals, home_goals)
    wins[2 * at] = masks.bitmask_x64(k => home_goals[k] > away_goals[k])
    wins[2 * at + 1] = masks.bitmask_x64(k => away_goals[k] > home_goals[k])
  }

  wins
}

// Moves the lower of two clubs down a place. `earlier` was listed first, so it wins equal lots.
inline fn compare(edit earlier: Line, edit later: Line) {
  for k in 0..lanes {
    by_lot = later.lot[k] > earlier.lot[k]
    by_goals =
      (later.scored[k] > earlier.scored[k]) | ((later.scored[k] == earlier.scored[k]) & by_lot)
    by_difference = (later.difference[k] > earlier.difference[k])
      | ((later.difference[k] == earlier.difference[k]) & by_goals)
    overtakes = (later.points[k] > earlier.points[k])
      | ((later.points[k] == earlier.points[k]) & by_difference)

    earlier.place[k] = earlier.place[k] +% if overtakes { 1 } else { 0 }
    later.place[k] = later.place[k] +% if overtakes { 0 } else { 1 }
  }
}

// Lanes can't each take their own path through a sort, so every pair of clubs is compared, and a
// club's place is the number of clubs above it.
simd fn rank(edit lines: [Line], edit dice: LaneDice) {
  for edit line in lines { line.lot = dice.roll() }
  for later in 1..lines.size {
    for earlier in 0..later { compare(edit lines[..later][earlier], edit lines[later]) }
  }
}

simd fn count(edit counted: Counter, lines: [Line], wins: [Seasons], in_use: Seasons) {
  for club, line in lines { counted.add_places(club, line.place, in_use) }
  counted.end_batch(wins, in_use)
}

// Plays and counts the batches from `first` up to `end`.
fn play_batches(season: League, odds: [MatchOdds], plan: Plan, first: Int, end: Int) -> Counter {
  require odds.size == season.remaining.size, end - first <= counter.max_batches

  start = standings.tally(season.clubs.size, season.played).map(Line.starting_at)
  var counted = Counter(season, plan.promoted)
  for batch in first..end {
    var lines = copy start, dice = LaneDice.for_seasons(plan.seed, batch * lanes)
    wins = play_out(season, odds, edit lines, edit dice)
    rank(edit lines, edit dice)

    // The last batch may have more lanes than seasons.
    unused = max(lanes - (plan.seasons - batch * lanes), 0)
    count(edit counted, lines, wins, Seasons.max_value() >> unused)
  }

  counted
}

// The seasons are shared among `workers`. In each round, each of them plays up to `max_share`
// batches with a Counter of its own.
pub fn simulate(
  season: League,
  odds: [MatchOdds],
  plan: Plan,
  workers: Int,
  max_share: Int = counter.max_batches,
) -> Counts {
  require odds.size == season.remaining.size, plan.promoted <= season.clubs.size
  require workers > 0, 0 < max_share <= counter.max_batches

  batches = plan.seasons.ceil_div(lanes)
  var counts = Counts.zero(season), played = 0
  while played < batches {
    share = min((batches - played).ceil_div(workers), max_share)
    end = played + min(share * workers, batches - played)
    parts = parallel.filled_by((end - played).ceil_div(share), worker => {
      first = played + worker * share
      play_batches(season, odds, plan, first, min(first + share, end))
    })

    for part in take parts { part.finish(edit counts) }
    played = end
  }

  counts
}
