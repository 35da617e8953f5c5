// Why a table in bytes either has every count exactly, or is given up.
part of byte_table

spec fn are_starts(starts: [Start], current: [Standing], remaining: [Fixture]) -> Bool {
  starts.size == current.size and every club, start in starts {
    (standing, left) = (current[club], league.matches_of(remaining, club))
    start.points == zero + standing.points + left
      and standing.points >= 0
      and zero + standing.points + 3 * left <= full
      and start.scored == zero + standing.scored
      and start.conceded == zero + standing.conceded
  }
}

spec fn are_fixtures(pairs: [(u8, u8)], remaining: [Fixture]) -> Bool {
  pairs.size == remaining.size and every at, pair in pairs {
    pair.0 == remaining[at].home and pair.1 == remaining[at].away
  }
}

spec fn Sums.is_at(self, start: Start) -> Bool {
  every k in 0..lanes {
    @points[k] == start.points and @scored[k] == start.scored and @conceded[k] == start.conceded
  }
}

spec fn Sums.has_added(self, before: Sums, scored: Int, conceded: Int, k: Int) -> Bool {
  require 0 <= k < lanes

  points = before.points[k] + Totals.of_match(scored, conceded).points - 1
  (if zero <= points <= full { @points[k] == points })
    and @scored[k] == min(before.scored[k] + scored, full)
    and @conceded[k] == min(before.conceded[k] + conceded, full)
}

// Whether a lane has a club's standing and its gains, where `left` is all its remaining matches.
spec fn Sums.has(self, standing: Standing, left: Int, gains: Totals, k: Int) -> Bool {
  require 0 <= k < lanes

  standing.points >= 0
    and zero + standing.points + 3 * left <= full
    and @points[k] == zero + standing.points + gains.points + left - gains.played
    and @scored[k] == min(zero + standing.scored + gains.scored, full)
    and @conceded[k] == min(zero + standing.conceded + gains.conceded, full)
}

spec fn are_sums(
  sums: [Sums],
  current: [Standing],
  fixtures: [Fixture],
  odds: [MatchOdds],
  dice: LaneDice,
  matches: Int,
) -> Bool {
  opaque

  claim if result { sums.size == current.size }

  sums.size == current.size and every club in 0..sums.size {
    every k in 0..lanes {
      gains = model.gained(fixtures, odds, dice.lane(k), club, matches)
      sums[club].has(current[club], league.matches_of(fixtures, club), gains, k)
    }
  }
}

proof fn one_more_match(
  before: [Sums],
  now: [Sums],
  current: [Standing],
  fixtures: [Fixture],
  odds: [MatchOdds],
  dice: LaneDice,
  at: Int,
  home_goals: GoalRow,
  away_goals: GoalRow,
) {
  require 0 <= at < fixtures.size,
    league.are_between(fixtures, before.size),
    now.size == before.size
  require are_sums(before, current, fixtures, odds, dice, at)
  require scores.are_goals(home_goals, away_goals, odds, dice, at)

  spec home = fixtures[at].home
  spec away = fixtures[at].away

  require every club in 0..now.size { club == home or club == away or now[club] == before[club] }
  require every k in 0..lanes {
    now[home].has_added(before[home], home_goals[k], away_goals[k], k)
  }

  require every k in 0..lanes {
    now[away].has_added(before[away], away_goals[k], home_goals[k], k)
  }

  claim are_sums(now, current, fixtures, odds, dice, at + 1)

  prove every club in 0..now.size {
    every k in 0..lanes {
      gains = model.gained(fixtures, odds, dice.lane(k), club, at + 1)
      now[club].has(current[club], league.matches_of(fixtures, club), gains, k)
    }
  } by {
    model.gains_one_more(fixtures, odds, dice.lane(k), club, at)
    model.gains_are_limited(fixtures, odds, dice.lane(k), club, at + 1)
  }
}

spec fn rank_from(points: i8, difference: i8, scored: i8) -> Rank {
  Rank { points: points - zero, difference, scored: scored - zero, lot: 0 }
}

spec fn Line.rank(self, k: Int) -> Rank {
  require 0 <= k < lanes

  rank_from(@points[k], @difference[k], @scored[k])
}

spec fn ranks_in(lines: [Line], k: Int) -> [Rank] {
  opaque

  require 0 <= k < lanes
  claim result.size == lines.size and every club, rank in result { rank == lines[club].rank(k) }

  lines.map(line => line.rank(k))
}

spec fn Line.is_exact(self, sum: Sums, k: Int) -> Bool {
  require 0 <= k < lanes

  sum.scored[k] < full
    and sum.conceded[k] < full
    and @points[k] == sum.points[k]
    and @scored[k] == sum.scored[k]
    and @difference[k] == sum.scored[k] - sum.conceded[k]
}

proof fn lines_are_ranks(
  lines: [Line],
  sums: [Sums],
  current: [Standing],
  fixtures: [Fixture],
  odds: [MatchOdds],
  dice: LaneDice,
  k: Int,
) {
  require 0 <= k < lanes, lines.size == sums.size
  require are_sums(sums, current, fixtures, odds, dice, fixtures.size)
  require every club, sum in sums { lines[club].is_exact(sum, k) }
  claim ranks_in(lines, k) == model.before_lots(current, fixtures, odds, dice.lane(k))
}
