// Ways to make leagues, forecasts and files for tests.
import random
import ./batch
import ./forecast { Forecast }
import ./league { Club, Fixture, Goals, League, Result, Walkover }
import ./scores { SideOdds }
import ./simulation { MatchOdds, Plan }

pub fn result(home: Size, away: Size, home_goals: Goals, away_goals: Goals) -> Result {
  Result { home, away, home_goals, away_goals }
}

pub fn clubs_named(names: [Str]) -> List<Club> { names.map(name => Club { name }) }

pub fn league_of(club_count: Size, played: [Result], remaining: [(Size, Size)] = []) -> League {
  League {
    clubs: List.filled_by(club_count, club => Club { name: "Club {club}" }),
    played,
    remaining: remaining.map(((home, away)) => Fixture { home, away }),
  }
}

pub fn side_odds(odds: [MatchOdds]) -> SideOdds {
  SideOdds.of(odds) else panic("Poisson odds have charts")
}

// Returns a league of 2 to 7 clubs with an uneven schedule. Most have few goals, so that ties are
// common, but some have scores up to the cap.
pub fn random_league(seed: u32) -> League {
  var rng = random.new(seed), played = List<Result>(), remaining = List<(Size, Size)>()
  club_count = rng.between(2, 7)
  most_goals = [0, 1, 1, 3, 3, league.max_goals][rng.below(6)]
  share_played = [0.0, 0.5, 0.8, 1.0][rng.below(4)]

  for _ in 0..rng.below(16) {
    home = rng.below(club_count)
    away = (home + rng.between(1, club_count - 1)) % club_count
    if rng.chance(share_played) {
      played.push(result(home, away, rng.between(0, most_goals), rng.between(0, most_goals)))
    } else {
      remaining.push((home, away))
    }
  }

  league_of(club_count, played, remaining)
}

// Returns the same league as `random_league`, with up to three walkovers, and some rulings.
pub fn ruled_league(seed: u32) -> League {
  season = random_league(seed)
  var rng = random.new(~seed), walkovers = List<Walkover>()
  (club_count, goals) = (season.clubs.size, [0, 0, 3, league.max_goals][rng.below(4)])
  for _ in 0..rng.below(4) {
    winner = rng.below(club_count)
    loser = (winner + rng.between(1, club_count - 1)) % club_count
    walkovers.push(Walkover { winner, loser, goals })
  }

  var clubs = copy season.clubs
  for _ in 0..rng.below(3) {
    clubs[rng.below(club_count)].adjustment = [-999, -3, -1, 1, 2, 3, 250, 999][rng.below(8)]
  }

  // This leaves at least one club that may go up.
  for _ in 0..rng.below(club_count) { clubs[rng.below(club_count)].is_barred = true }

  League { ..season, clubs, walkovers }
}

// Returns a number of promotions that the command would accept for this league.
pub fn some_promoted(season: League, pick: u32) -> Size {
  1 + Int(pick) % season.clubs.count(club => not club.is_barred)
}

// Returns a league in which some clubs are likely to have enough results, and some too few.
pub fn uneven_league(seed: u32) -> League {
  whole = each(random_league(seed), ruled_league(seed))
  League { ..whole, played: whole.played.flat_map(game => [game, game, game, game]) }
}

pub fn forecast_of(season: League, seasons: Size, promoted: Size = 1) -> Forecast {
  plan = Plan { seasons, seed: 1, promoted }
  Forecast(season, plan, batch.simulate(season, simulation.match_odds(season), plan, 1))
}

pub const match_header = "home,away,home_goals,away_goals\n"

pub const invisibles = ["\u{ad}", "\u{34f}", "\u{200b}", "\u{200e}", "\u{feff}", "\u{e0001}"]
pub const spaces = [" ", "\t", "\u{b}", "\u{85}", "\u{a0}", "\u{2003}", "\u{202f}", "\u{3000}"]

pub fn some_of(choices: [Str], count: Int, edit rng: random.Rng) -> Text {
  var text = ""
  for _ in 0..count { text.add(choices[rng.below(choices.size)]) }
  text
}
