// Plays seasons side by side, one in each lane of a vector, on all cores.
//
// A loop over `0..lanes` is a few vector instructions, and an `if` in one is a masked choice. Sums
// use wrapping operators to do without guards: `league.max_matches` keeps them inside an i32.
import masks
import parallel
import ./dice { Dice }
import ./league { League }
import ./poisson { GoalOdds }
import ./simulation { ByOutcome, Counts, MatchOdds, Plan }
import ./standings { Standing, points_for_draw, points_for_win }

const lanes = 64

type Row = [i32; lanes]
type Rolls = [u32; lanes]

// A set of a batch's seasons, with a bit for each lane.
type Seasons = u64

// Each lane is the `Dice` of one season.
data LaneDice { a: Rolls, b: Rolls, c: Rolls, d: Rolls }

fn LaneDice.for_seasons(seed: Int, first: Int) -> LaneDice {
  var all = LaneDice { a: [0; lanes], b: [0; lanes], c: [0; lanes], d: [0; lanes] }
  for k in 0..lanes {
    one = Dice.for_season(seed, first + k)
    (all.a[k], all.b[k], all.c[k], all.d[k]) = (one.a, one.b, one.c, one.d)
  }

  all
}

inline fn LaneDice.roll(edit self) -> Rolls {
  var rolls: Rolls = [0; lanes]
  for k in 0..lanes {
    (a, b) = (@a[k], @b[k])
    (c, d) = (@c[k] ^ a, @d[k] ^ b)
    rolls[k] = (a +% @d[k]).rotate_left(7) +% a
    @a[k] = a ^ d
    @b[k] = b ^ c
    @c[k] = c ^ (b <<% 9)
    @d[k] = d.rotate_left(11)
  }

  rolls
}

inline fn draw_goals(odds: GoalOdds, edit dice: LaneDice) -> Row {
  rolls = dice.roll()
  var highest: u32 = 0, goals: Row = [0; lanes]
  for k in 0..lanes { highest = max(highest, rolls[k]) }

  for threshold in odds.thresholds {
    if highest < threshold { break }
    for k in 0..lanes {
      goals[k] = goals[k] +% if rolls[k] >= threshold { 1 } else { 0 }
    }
  }

  goals
}

// One club's line of the table, in each season.
data Line { points: Row, difference: Row, scored: Row, lot: Rolls, place: Row }

fn Line.starting_at(standing: Standing) -> Line {
  Line {
    points: [i32(standing.points); lanes],
    difference: [i32(standing.difference()); lanes],
    scored: [i32(standing.scored); lanes],
    lot: [0; lanes],
    place: [0; lanes],
  }
}

inline fn Line.add(edit self, scored: Row, conceded: Row) {
  for k in 0..lanes {
    margin = scored[k] -% conceded[k]
    earned: i32 = if margin > 0 {
      points_for_win
    } else if margin == 0 {
      points_for_draw
    } else {
      0
    }

    @points[k] = @points[k] +% earned
    @difference[k] = @difference[k] +% margin
    @scored[k] = @scored[k] +% scored[k]
  }
}

// The seasons in which a match was won by each side. It was drawn in the others.
data Wins { home: Seasons, away: Seasons }

// Adds the remaining matches to the table, and returns who won each.
simd fn play_out(
  season: League,
  odds: [MatchOdds],
  edit lines: [Line],
  edit dice: LaneDice,
) -> List<Wins> {
  require odds.size == season.remaining.size

  var wins = List.filled(odds.size, Wins { home: 0, away: 0 })
  for at, fixture in season.remaining {
    home_goals = draw_goals(odds[at].home, edit dice)
    away_goals = draw_goals(odds[at].away, edit dice)
    lines[fixture.home].add(home_goals, away_goals)
    lines[fixture.away].add(away_goals, home_goals)
    wins[at] = Wins {
      home: masks.bitmask_x64(k => home_goals[k] > away_goals[k]),
      away: masks.bitmask_x64(k => away_goals[k] > home_goals[k]),
    }
  }

  wins
}

// Moves the lower of two clubs down a place. `earlier` was listed first, so it wins equal lots.
inline fn compare(edit earlier: Line, edit later: Line) {
  for k in 0..lanes {
    by_lot = later.lot[k] > earlier.lot[k]
    by_goals =
      (later.scored[k] > earlier.scored[k]) | ((later.scored[k] == earlier.scored[k]) & by_lot)
    by_difference = (later.difference[k] > earlier.difference[k])
      | ((later.difference[k] == earlier.difference[k]) & by_goals)
    overtakes = (later.points[k] > earlier.points[k])
      | ((later.points[k] == earlier.points[k]) & by_difference)

    earlier.place[k] = earlier.place[k] +% if overtakes { 1 } else { 0 }
    later.place[k] = later.place[k] +% if overtakes { 0 } else { 1 }
  }
}

// Lanes can't each take their own path through a sort, so every pair of clubs is compared, and a
// club's place is the number of clubs above it.
simd fn rank(edit lines: [Line], edit dice: LaneDice) {
  for edit line in lines { line.lot = dice.roll() }
  for later in 1..lines.size {
    for earlier in 0..later { compare(edit lines[..later][earlier], edit lines[later]) }
  }
}

// Counts `seasons` under the outcome that each match had in them.
inline fn count_outcomes(edit totals: [ByOutcome], wins: [Wins], seasons: Seasons) {
  require totals.size == wins.size

  all = seasons.count_ones()
  for at, won in wins {
    home = (won.home & seasons).count_ones()
    away = (won.away & seasons).count_ones()
    totals[at][0] += home
    totals[at][1] += all - home - away
    totals[at][2] += away
  }
}

// Counts the first `used` lanes. The last batch may have more lanes than seasons.
simd fn count(edit counts: Counts, lines: [Line], wins: [Wins], promoted: i32, used: Size) {
  require 1 <= used <= lanes

  in_use = u64.max_value() >> (lanes - used)
  count_outcomes(edit counts.outcomes, wins, in_use)
  for number, line in lines {
    edit club = counts.clubs[number]
    for place in line.place[..used] { club.places[Int(place)] += 1 }

    went_up = masks.bitmask_x64(k => line.place[k] < promoted) & in_use
    if went_up == 0 { continue }
    club.promotions += went_up.count_ones()
    count_outcomes(edit club.promotions_with, wins, went_up)
  }
}

// The seasons are shared among `workers`, each with counts of its own.
pub fn simulate(season: League, odds: [MatchOdds], plan: Plan, workers: Int) -> Counts {
  require odds.size == season.remaining.size, plan.promoted <= season.clubs.size, workers > 0

  start = standings.tally(season.clubs.size, season.played).map(Line.starting_at)
  parallel.fold(
    plan.seasons.ceil_div(lanes),
    workers,
    Counts.zero(season),
    (edit counts, batch) => {
      first = batch * lanes
      var lines = copy start, dice = LaneDice.for_seasons(plan.seed, first)
      wins = play_out(season, odds, edit lines, edit dice)
      rank(edit lines, edit dice)
      count(edit counts, lines, wins, i32(plan.promoted), min(plan.seasons - first, lanes))
    },
    (edit counts, take part) => counts.add(part),
  )
}
