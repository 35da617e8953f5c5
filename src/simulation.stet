// What goes into a simulation and what comes out, whichever way its seasons are played.
import ./league { League }
import ./poisson { GoalOdds }
import ./strength

// The seasons are numbered from 0. Each rolls its dice for the home score and then the away score
// of each remaining match, in order, and then once for each club's lot.
pub data Plan { seasons: Int, seed: Int, promoted: Size } where seasons >= 0

pub data MatchOdds { home: GoalOdds, away: GoalOdds }

// Returns the odds of each remaining match.
pub fn match_odds(season: League) -> List<MatchOdds> {
  strengths = strength.estimate(season)
  season.remaining.map(fixture => {
    (home_mean, away_mean) = strengths.means(fixture.home, fixture.away)
    MatchOdds { home: GoalOdds.with_mean(home_mean), away: GoalOdds.with_mean(away_mean) }
  })
}

pub type Outcome = home_win | draw | away_win

// A number of seasons for each `Outcome`, in its order.
pub type ByOutcome = [Int; 3]

// The number of seasons in which a club went up, in which it took each place (0 is the top), and in
// which it went up and each remaining match had each outcome.
pub data ClubCounts { promotions: Int, places: List<Int>, promotions_with: List<ByOutcome> }

// `outcomes` has the number of seasons in which each remaining match had each outcome.
pub data Counts { clubs: List<ClubCounts>, outcomes: List<ByOutcome> }

pub fn Counts.zero(season: League) -> Counts {
  outcomes = List.filled(season.remaining.size, [0; 3])
  club = ClubCounts {
    promotions: 0,
    places: List.filled(season.clubs.size, 0),
    promotions_with: outcomes,
  }

  Counts { clubs: List.filled(season.clubs.size, club), outcomes }
}
