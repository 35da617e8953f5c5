// What a simulation has to count, as the claims state it. Nothing here is compiled.
//
// Each version is proved to return these counts, so what's proved of them here is true of both.
import ./dice { Dice }
import ./league { Fixture, Goals, League, Result }
import ./promotion
import ./ranking { Rank }
import ./simulation { ByOutcome, ClubCounts, Counts, MatchOdds, Plan }
import ./standings { Standing, Totals }

// A side is one club in one remaining match: side `2 * m` is at home in match `m`, and the next is
// away. Each rolls the dice in turn.
pub spec fn goals_of(odds: [MatchOdds], dice: Dice, side: Int) -> Goals {
  opaque
  if not (0 <= side < 2 * odds.size) { return 0 }

  own = if side % 2 == 0 { odds[side / 2].home } else { odds[side / 2].away }
  own.goals(dice.after(side).face())
}

// The results that these dice give the remaining matches.
pub spec fn drawn(fixtures: [Fixture], odds: [MatchOdds], dice: Dice) -> [Result] {
  opaque

  claim league.are_results_of(result, fixtures)
  claim every at, game in result {
    game.home_goals == goals_of(odds, dice, 2 * at)
      and game.away_goals == goals_of(odds, dice, 2 * at + 1)
  }

  range_list(0, fixtures.size).map(at => Result {
    home: fixtures[at].home,
    away: fixtures[at].away,
    home_goals: goals_of(odds, dice, 2 * at),
    away_goals: goals_of(odds, dice, 2 * at + 1),
  })
}

// What a club gains from the first `matches` of those results.
pub spec fn gained(
  fixtures: [Fixture],
  odds: [MatchOdds],
  dice: Dice,
  club: Int,
  matches: Int,
) -> Totals {
  opaque

  claim if matches <= 0 {
    result == Totals { played: 0, points: 0, scored: 0, conceded: 0 }
  }

  standings.totals_from(drawn(fixtures, odds, dice)[..matches.clamp(0, fixtures.size)], club)
}

pub proof fn gains_are_limited(
  fixtures: [Fixture],
  odds: [MatchOdds],
  dice: Dice,
  club: Int,
  matches: Int,
) {
  require 0 <= matches <= fixtures.size

  spec gains = gained(fixtures, odds, dice, club, matches)
  claim 0 <= gains.points <= 3 * gains.played and gains.scored >= 0 and gains.conceded >= 0
  claim gains.played + league.matches_of(fixtures[matches..], club)
    == league.matches_of(fixtures, club)

  standings.gains_are_limited(drawn(fixtures, odds, dice)[..matches], fixtures[..matches], club)
}

pub proof fn gains_one_more(
  fixtures: [Fixture],
  odds: [MatchOdds],
  dice: Dice,
  club: Int,
  at: Int,
) {
  require 0 <= at < fixtures.size, fixtures[at].home != fixtures[at].away

  spec before = gained(fixtures, odds, dice, club, at)
  spec home_goals = goals_of(odds, dice, 2 * at)
  spec away_goals = goals_of(odds, dice, 2 * at + 1)
  claim gained(fixtures, odds, dice, club, at + 1)
    == if club == fixtures[at].home {
      before.plus(Totals.of_match(home_goals, away_goals))
    } else if club == fixtures[at].away {
      before.plus(Totals.of_match(away_goals, home_goals))
    } else {
      before
    }
}

// The table that those results give, starting from the `current` one.
pub spec fn before_lots(
  current: [Standing],
  fixtures: [Fixture],
  odds: [MatchOdds],
  dice: Dice,
) -> [Rank] {
  opaque

  claim result.size == current.size
  claim every club, rank in result {
    rank
      == Rank.of(current[club].totals(), 0).plus(gained(fixtures, odds, dice, club, fixtures.size))
  }

  range_list(0, current.size).map(
    club => Rank.of(current[club].totals(), 0)
      .plus(gained(fixtures, odds, dice, club, fixtures.size))
  )
}

// A match's `Outcome`, as its position in a `ByOutcome`.
pub spec fn outcome_of(odds: [MatchOdds], dice: Dice, fixture: Int) -> Int {
  margin = goals_of(odds, dice, 2 * fixture) - goals_of(odds, dice, 2 * fixture + 1)
  if margin > 0 { 0 } else if margin == 0 { 1 } else { 2 }
}

// The final table has every played result, as well as the drawn ones. Lots are drawn last.
pub spec fn final_ranks(season: League, odds: [MatchOdds], dice: Dice) -> [Rank] {
  opaque

  claim result.size == season.clubs.size

  totals = standings.ending_with(season, drawn(season.remaining, odds, dice))
  ranking.with_lots(totals, dice.after(2 * season.remaining.size))
}

// Something that can happen in a season. A field that's none means "any".
pub spec data Event {
  went_up: Int? = none,        // a club
  placed: (Int, Int)? = none,  // a club, and its place
  ended: (Int, Int)? = none,   // a remaining match, and its outcome
}

pub spec data Run { season: League, odds: [MatchOdds], plan: Plan }

pub spec fn Run.dice(self, number: Int) -> Dice {
  Dice.for_season(@plan.seed, number.clamp(0, Int.max_value()))
}

pub spec fn Run.ranks(self, number: Int) -> [Rank] { final_ranks(@season, @odds, @dice(number)) }

pub spec fn Run.place(self, number: Int, club: Int) -> Int {
  ranking.place_in(@ranks(number), club)
}

pub spec fn Run.goes_up(self, number: Int, club: Int) -> Bool {
  opaque
  promotion.goes_up(@ranks(number), @season.clubs, @plan.promoted, club)
}

pub spec fn Run.happens(self, event: Event, number: Int) -> Bool {
  (if event.went_up is some(club) { @goes_up(number, club) })
    and (if event.placed is some((club, place)) { @place(number, club) == place })
    and (if event.ended is some((at, outcome)) { outcome_of(@odds, @dice(number), at) == outcome })
}

// The number of seasons, from `first` up to `end`, in which an event happens.
pub spec fn Run.times(self, event: Event, first: Int, end: Int) -> Int {
  decreases end - first
  claim 0 <= result <= max(end - first, 0)

  if end <= first {
    0
  } else {
    @times(event, first, end - 1) + Int(@happens(event, end - 1))
  }
}

pub spec fn Run.has_outcomes(self, counted: [ByOutcome], went_up: Int?, seasons: Int) -> Bool {
  counted.size == @season.remaining.size and every at in 0..counted.size {
    every outcome in 0..3 {
      counted[at][outcome] == @times(Event { went_up, ended: (at, outcome) }, 0, seasons)
    }
  }
}

pub spec fn Run.has_club(self, counted: ClubCounts, club: Int, seasons: Int) -> Bool {
  counted.promotions == @times(Event { went_up: club }, 0, seasons)
    and @has_outcomes(counted.promotions_with, club, seasons)
    and counted.places.size == @season.clubs.size
    and every place, count in counted.places {
      count == @times(Event { placed: (club, place) }, 0, seasons)
    }
}

// Whether these are exactly the counts of the run's first `seasons`.
pub spec fn Run.has_counts(self, counts: Counts, seasons: Int) -> Bool {
  @has_outcomes(counts.outcomes, none, seasons)
    and counts.clubs.size == @season.clubs.size
    and every club, counted in counts.clubs { @has_club(counted, club, seasons) }
}

pub proof fn counts_are_unique(run: Run, counts: Counts, others: Counts) {
  require run.has_counts(counts, run.plan.seasons), run.has_counts(others, run.plan.seasons)
  claim counts == others
}
