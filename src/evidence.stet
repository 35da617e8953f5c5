// When a figure rests on too little to be trusted.
import ./dice { Dice }
import ./league { Fixture, League, Result }
import ./ranking
import ./simulation { ByOutcome }
import ./standings { ending_with }
import ./strength

pub table Doubt | label: Str     | meaning: Str {
  few_results   | "few results"  | "a club has under 8 results, so its strength is largely a guess"
  few_seasons   | "few seasons"  | "too few simulated seasons went one of the ways; raise --seasons"
  noise         | "may be noise" | "the luck of the simulation could explain a swing of this size"
}

// With fewer, over a third of a club's estimate comes from its imaginary matches.
const enough_results = 2 * strength.imaginary_matches

// With this many, a small chance has a standard error of a tenth of itself.
const enough_promotions = 100

// With this many, the chance after an outcome has a standard error of at most 1.6 points.
const enough_outcomes = 1000

// How often some match that doesn't matter to a club may pass for one that does.
const false_alarm_rate = 0.01

pub fn has_few_results(played: Int) -> Bool { played < enough_results }

pub spec fn results_of(season: League, club: Int) -> Int {
  standings.totals_from(season.played, club).played
}

// Whether a match's odds are largely a guess.
pub spec fn is_guessed(season: League, game: Fixture) -> Bool {
  results_of(season, game.home) < 8 or results_of(season, game.away) < 8
}

spec fn differ_only_in_guesses(season: League, rest: [Result], other: [Result]) -> Bool {
  league.are_results_of(rest, season.remaining)
    and league.are_results_of(other, season.remaining)
    and every at, game in season.remaining { is_guessed(season, game) or rest[at] == other[at] }
}

// Whether a club finishes in the same place, however the guessed matches go.
pub spec fn needs_no_guess(season: League, club: Int) -> Bool {
  opaque
  every rest: List<Result>, other: List<Result>, lots: Dice {
    if differ_only_in_guesses(season, rest, other) {
      ranking.place_in(ranking.with_lots(ending_with(season, rest), lots), club)
        == ranking.place_in(ranking.with_lots(ending_with(season, other), lots), club)
    }
  }
}

pub fn is_chance_thin(promotions: Int, seasons: Int) -> Bool {
  min(promotions, seasons - promotions) < enough_promotions
}

// In a run this short, every chance is thin, whatever it is.
pub fn is_run_thin(seasons: Int) -> Bool { seasons < 2 * enough_promotions }

pub fn is_swing_thin(outcomes: ByOutcome, promotions_with: ByOutcome) -> Bool {
  is_chance_thin(promotions_with.sum(), outcomes.sum())
    or outcomes.any(seasons => seasons < enough_outcomes)
}

// This is Pearson's test of whether going up is independent of the outcome. The bar rises with the
// number of matches, since the largest of many swings is large even if all of them are noise.
pub fn may_be_noise(outcomes: ByOutcome, promotions_with: ByOutcome, match_count: Size) -> Bool {
  require not is_swing_thin(outcomes, promotions_with), match_count > 0

  chance = F64(promotions_with.sum()) / F64(outcomes.sum())
  var chi_squared = 0.0
  for outcome, seasons in outcomes {
    expected = chance * F64(seasons)
    chi_squared += (F64(promotions_with[outcome]) - expected).powi(2) / (expected * (1.0 - chance))
  }

  // With two degrees of freedom, luck exceeds x with a chance of exp(-x / 2).
  chi_squared < 2.0 * (F64(match_count) / false_alarm_rate).ln()
}
