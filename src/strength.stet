// Estimates how many goals each side should score in a match, from the results so far.
//
// A side's mean is the league's rate for home or away sides, times its own attack, times its
// opponent's leakiness. Both of those are 1 for an average club.
import ./league { League }

// Each club is credited with this many imaginary matches in which it was exactly average, so that
// a few lucky results can't make it unbeatable, and a club with no goals yet can still score.
pub const imaginary_matches = 4

// Home advantage is pulled toward none in the same way, by this many matches.
const imaginary_neutral_matches = 10.0

// What a side is taken to score before any match is played. It counts as one match.
const typical_goals = 1.5

const fitting_rounds = 100

pub type Strengths { home_rate: F64, away_rate: F64, attack: List<F64>, leakiness: List<F64> }

// Returns the mean goals of the home side and of the away side.
pub fn Strengths.means(self, home: Size, away: Size) -> (F64, F64) {
  (@home_rate * @attack[home] * @leakiness[away], @away_rate * @attack[away] * @leakiness[home])
}

type End = scoring | conceding

// Returns the attacks, or the leakinesses, that best explain the results if all else is held fixed.
// Each is a club's real goals over those that an average club would expect in the same matches.
fn Strengths.refit(self, season: League, end: End, imaginary_goals: F64) -> List<F64> {
  var real = List.filled(season.clubs.size, imaginary_goals), expected = copy real
  for game in season.played {
    for (scorer, conceder, goals, rate) in [
      (game.home, game.away, game.home_goals, @home_rate),
      (game.away, game.home, game.away_goals, @away_rate),
    ] {
      (club, opposition) = match end {
        :scoring => (scorer, @leakiness[conceder])
        :conceding => (conceder, @attack[scorer])
      }

      real[club] += F64(goals)
      expected[club] += rate * opposition
    }
  }

  List.filled_by(real.size, club => real[club] / expected[club])
}

pub fn estimate(season: League) -> Strengths {
  matches = F64(season.played.size)
  home_goals = F64(season.played.sum(game => Int(game.home_goals)))
  away_goals = F64(season.played.sum(game => Int(game.away_goals)))
  average = ((home_goals + away_goals) / 2.0 + typical_goals) / (matches + 1.0)
  neutral_goals = imaginary_neutral_matches * average

  var strengths = Strengths {
    home_rate: (home_goals + neutral_goals) / (matches + imaginary_neutral_matches),
    away_rate: (away_goals + neutral_goals) / (matches + imaginary_neutral_matches),
    attack: List.filled(season.clubs.size, 1.0),
    leakiness: List.filled(season.clubs.size, 1.0),
  }

  imaginary_goals = F64(imaginary_matches) * average
  for _ in 0..fitting_rounds {
    strengths.attack = strengths.refit(season, :scoring, imaginary_goals)
    strengths.leakiness = strengths.refit(season, :conceding, imaginary_goals)
  }

  strengths
}
