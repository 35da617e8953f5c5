// The league table: what a result is worth, and which club is ahead of which.
import ./league { Fixture, Goals, League, Result, Walkover }

pub const points_for_win = 3
pub const points_for_draw = 1

// This is a Size, except that rulings can take it below zero.
pub type Points = Int where -999 <= it <= 1 << 56

pub data Standing { played: Size = 0, points: Points = 0, scored: Size = 0, conceded: Size = 0 }

pub fn Standing.difference(self) -> Int { @scored - @conceded }

fn Standing.add(edit self, scored: Goals, conceded: Goals) {
  @played += 1
  @scored += scored
  @conceded += conceded
  if scored > conceded { @points += points_for_win }
  if scored == conceded { @points += points_for_draw }
}

// Clubs are ranked by points, then goal difference, then goals scored.
pub fn Standing.is_ahead_of(self, other: Standing) -> Bool {
  claim result == @totals().is_ahead_of(other.totals())

  (@points, @difference(), @scored) > (other.points, other.difference(), other.scored)
}

spec fn points_from(game: Result, club: Int) -> Int {
  margin = game.home_goals - game.away_goals
  at_home = if margin > 0 { 3 } else if margin == 0 { 1 } else { 0 }
  away = if margin < 0 { 3 } else if margin == 0 { 1 } else { 0 }
  (if club == game.home { at_home } else { 0 }) + (if club == game.away { away } else { 0 })
}

spec fn scored_in(game: Result, club: Int) -> Int {
  (if club == game.home { game.home_goals } else { 0 })
    + (if club == game.away { game.away_goals } else { 0 })
}

spec fn conceded_in(game: Result, club: Int) -> Int {
  (if club == game.home { game.away_goals } else { 0 })
    + (if club == game.away { game.home_goals } else { 0 })
}

// A `Standing` as the claims state it, with no limit on its numbers.
pub spec data Totals { played: Int, points: Int, scored: Int, conceded: Int }

pub spec fn Standing.totals(self) -> Totals {
  Totals { played: @played, points: @points, scored: @scored, conceded: @conceded }
}

pub spec fn Totals.plus(self, more: Totals) -> Totals {
  Totals {
    played: @played + more.played,
    points: @points + more.points,
    scored: @scored + more.scored,
    conceded: @conceded + more.conceded,
  }
}

pub spec fn Totals.is_ahead_of(self, other: Totals) -> Bool {
  if @points != other.points { return @points > other.points }
  (difference, other_difference) = (@scored - @conceded, other.scored - other.conceded)
  if difference != other_difference {
    difference > other_difference
  } else {
    @scored > other.scored
  }
}

// What a club has from one match.
pub spec fn Totals.of_match(scored: Int, conceded: Int) -> Totals {
  points = if scored > conceded { 3 } else if scored == conceded { 1 } else { 0 }
  Totals { played: 1, points, scored, conceded }
}

// What a club has from these results.
pub spec fn totals_from(results: [Result], club: Int) -> Totals {
  Totals {
    played: results.sum(game => Int(club == game.home) + Int(club == game.away)),
    points: results.sum(game => points_from(game, club)),
    scored: results.sum(game => scored_in(game, club)),
    conceded: results.sum(game => conceded_in(game, club)),
  }
}

// What a club has from these walkovers.
spec fn totals_awarded(walkovers: [Walkover], club: Int) -> Totals {
  Totals {
    played: walkovers.sum(game => Int(club == game.winner) + Int(club == game.loser)),
    points: walkovers.sum(game => if club == game.winner { 3 } else { 0 }),
    scored: walkovers.sum(game => if club == game.winner { game.goals } else { 0 }),
    conceded: walkovers.sum(game => if club == game.loser { game.goals } else { 0 }),
  }
}

// What a club has in the league's table after these results.
pub spec fn totals_after(season: League, results: [Result], club: Int) -> Totals {
  earned = totals_from(results, club).plus(totals_awarded(season.walkovers, club))
  Totals { ..earned, points: earned.points + (season.clubs.get(club)?.adjustment else 0) }
}

// What a club has in the table as it stands.
pub spec fn totals_now(season: League, club: Int) -> Totals {
  totals_after(season, season.played, club)
}

// Each club's totals, if the remaining matches have the results in `rest`.
pub spec fn ending_with(season: League, rest: [Result]) -> [Totals] {
  range_list(0, season.clubs.size).map(club => totals_after(season, season.played + rest, club))
}

// A club that has results for these fixtures gains up to three points from each of its own.
pub proof fn gains_are_limited(results: [Result], fixtures: [Fixture], club: Int) {
  require league.are_results_of(results, fixtures)

  spec gained = totals_from(results, club)
  claim gained.played == league.matches_of(fixtures, club)
  claim 0 <= gained.points <= 3 * gained.played
  claim 0 <= gained.scored <= 99 * gained.played and 0 <= gained.conceded <= 99 * gained.played

  if results.size > 0 {
    gains_are_limited(results[..results.size - 1], fixtures[..results.size - 1], club)
  }
}

pub proof fn only_own_results_count(results: [Result], others: [Result], club: Int) {
  require results.size == others.size
  require every at, game in results {
    game.home == others[at].home
      and game.away == others[at].away
      and (if club == game.home or club == game.away { game == others[at] })
  }

  claim totals_from(results, club) == totals_from(others, club)

  if results.size > 0 {
    only_own_results_count(results[..results.size - 1], others[..results.size - 1], club)
  }
}

// No club has more than a win and the cap from each match, and the most that rulings can give.
pub proof fn table_is_limited(season: League, club: Int) {
  spec totals = totals_now(season, club)
  spec matches = season.played.size + season.walkovers.size
  claim totals.played <= 2 * matches and -999 <= totals.points <= 3 * matches + 999
  claim totals.scored <= 99 * matches and totals.conceded <= 99 * matches

  totals_are_limited(season.played, club)
}

// No club has more than the cap from each result.
pub proof fn totals_are_limited(results: [Result], club: Int) {
  require every game in results { game.home != game.away }

  spec totals = totals_from(results, club)
  claim totals.played <= results.size and totals.points <= 3 * results.size
  claim totals.scored <= 99 * results.size and totals.conceded <= 99 * results.size

  if results.size > 0 { totals_are_limited(results[..results.size - 1], club) }
}

// Returns what each club has from these results alone.
pub fn tally(club_count: Size, results: [Result]) -> List<Standing> {
  claim result.size == club_count

  // A club has the points and the goals from every one of its results, and no others.
  claim every club, standing in result { standing.totals() == totals_from(results, club) }

  var standings = List.filled(club_count, Standing {})
  for done, game in results {
    invariant every club, standing in standings {
      standing.totals() == totals_from(results[..done], club)
    }

    standings[game.home].add(game.home_goals, game.away_goals)
    standings[game.away].add(game.away_goals, game.home_goals)
  }

  standings
}

// Returns each club's standing in the league's table, which has its walkovers and points rulings as
// well as these results.
pub fn table_after(season: League, results: [Result]) -> List<Standing> {
  claim result.size == season.clubs.size
  claim every club, standing in result { standing.totals() == totals_after(season, results, club) }

  var standings = tally(season.clubs.size, results)
  for done, game in season.walkovers {
    invariant every club, standing in standings {
      standing.totals()
        == totals_from(results, club).plus(totals_awarded(season.walkovers[..done], club))
    }

    standings[game.winner].played += 1
    standings[game.winner].points += points_for_win
    standings[game.winner].scored += game.goals
    standings[game.loser].played += 1
    standings[game.loser].conceded += game.goals
  }

  for number, club in season.clubs { standings[number].points += club.adjustment }

  standings
}

// Returns the clubs from first to last. Clubs that are level stay in the order of their numbers.
pub fn table_order(standings: [Standing]) -> List<Size> {
  var clubs = List.filled_by(standings.size, club => Size(club))
  clubs.sort_with((a, b) => standings[a].is_ahead_of(standings[b]))
  clubs
}
