// When a figure rests on too little to be trusted.
import ./dice { Dice }
import ./league { Fixture, League, Result }
import ./promotion
import ./race { Contender }
import ./ranking
import ./simulation { ByOutcome }
import ./standings { ending_with }
import ./strength

pub table Doubt | label: Str     | meaning: Str {
  few_results   | "few results"  | "it rests on a club with under 8 results, whose strength is a guess"
  few_seasons   | "few seasons"  | "too few simulated seasons went one of the ways; raise --seasons"
  noise         | "may be noise" | "the luck of the simulation could explain a swing of this size"
}

// With fewer, over a third of a club's estimate comes from its imaginary matches.
const enough_results = 2 * strength.imaginary_matches

// With this many, a small chance has a standard error of a tenth of itself.
const enough_promotions = 100

// With this many, the chance after an outcome has a standard error of at most 1.6 points.
const enough_outcomes = 1000

// How often some match that doesn't matter to a club may pass for one that does.
const false_alarm_rate = 0.01

pub fn has_few_results(played: Int) -> Bool { played < enough_results }

pub spec fn results_of(season: League, club: Int) -> Int {
  standings.totals_from(season.played, club).played
}

pub spec fn are_result_counts(counts: [Size], season: League) -> Bool {
  counts.size == season.clubs.size
    and every club, count in counts { count == results_of(season, club) }
}

// Returns how many results each club has. A walkover isn't one.
pub fn result_counts(season: League) -> List<Size> {
  claim are_result_counts(result, season)

  standings.tally(season.clubs.size, season.played).map(standing => standing.played)
}

// Whether a match's odds are largely a guess.
spec fn is_guessed(season: League, game: Fixture) -> Bool {
  results_of(season, game.home) < 8 or results_of(season, game.away) < 8
}

// Whether a club would have at least the other's present points, if it won all its matches.
spec fn can_catch(season: League, club: Int, other: Int) -> Bool {
  standings.totals_now(season, club).points + 3 * league.matches_of(season.remaining, club)
    >= standings.totals_now(season, other).points
}

// Whether either could yet finish above the other, going by points. A club is its own rival.
spec fn are_rivals(season: League, club: Int, other: Int) -> Bool {
  can_catch(season, club, other) and can_catch(season, other, club)
}

spec fn has_rival_in_a_guess(season: League, club: Int) -> Bool {
  any game in season.remaining {
    is_guessed(season, game)
      and (are_rivals(season, club, game.home) or are_rivals(season, club, game.away))
  }
}

// The cases in which README.md says that a club's figures get `few results`.
pub spec fn is_due_few_results(season: League, club: Int) -> Bool {
  (season.remaining.size > 0 and results_of(season, club) < 8) or has_rival_in_a_guess(season, club)
}

spec fn differ_only_in_guesses(season: League, rest: [Result], other: [Result]) -> Bool {
  league.are_results_of(rest, season.remaining)
    and league.are_results_of(other, season.remaining)
    and every at, game in season.remaining { is_guessed(season, game) or rest[at] == other[at] }
}

// A club's place in the table, and in the line for promotion.
spec fn places_with(season: League, rest: [Result], lots: Dice, club: Int) -> (Int, Int) {
  ranks = ranking.with_lots(ending_with(season, rest), lots)
  (ranking.place_in(ranks, club), promotion.place_in_line(ranks, season.clubs, club))
}

// Whether a club finishes in the same places, however the guessed matches go.
pub spec fn needs_no_guess(season: League, club: Int) -> Bool {
  opaque
  every rest: List<Result>, other: List<Result>, lots: Dice {
    if differ_only_in_guesses(season, rest, other) {
      places_with(season, rest, lots, club) == places_with(season, other, lots, club)
    }
  }
}

// Whether the club, or a rival for its place, has a guessed match to play.
fn meets_a_guess(
  club: Contender,
  field: [Contender],
  results: [Size],
  remaining: [Fixture],
) -> Bool {
  proved require league.are_between(remaining, field.size), results.size == field.size
  claim never panics

  remaining.any(game => {
    has_few_results(min(results[game.home], results[game.away]))
      and (club.is_rival_of(field[game.home]) or club.is_rival_of(field[game.away]))
  })
}

// Returns, for each club, whether its figures rest on few results. Strengths are only in doubt
// while there are matches to play.
pub fn resting_on_few_results(season: League) -> List<Bool> {
  claim are_few_results_flags(result, season)

  field = race.field_of(season)
  results = result_counts(season)
  prove every club in 0..field.size {
    if not meets_a_guess(field[club], field, results, season.remaining) {
      needs_no_guess(season, club)
    }
  } by {
    only_rivals_matter(season, field, results, club)
  }

  prove every club in 0..field.size {
    meets_a_guess(field[club], field, results, season.remaining)
      == has_rival_in_a_guess(season, club)
  } by {
    rivals_go_by_points(season, field, results, club)
  }

  List.filled_by(
    field.size,
    club => (has_few_results(results[club]) and not season.remaining.is_empty())
      or meets_a_guess(field[club], field, results, season.remaining),
  )
}

// Whether just the right clubs have `few results`, and no guess can move a club that lacks it.
pub spec fn are_few_results_flags(flags: [Bool], season: League) -> Bool {
  flags.size == season.clubs.size and every club, is_flagged in flags {
    is_flagged == is_due_few_results(season, club) and (is_flagged or needs_no_guess(season, club))
  }
}

// A side in a remaining match has a match left, so no tie-break against it is settled yet.
proof fn rivals_go_by_points(season: League, field: [Contender], results: [Size], club: Size) {
  require race.is_field_of(field, season), are_result_counts(results, season), club < field.size
  claim meets_a_guess(field[club], field, results, season.remaining)
    == has_rival_in_a_guess(season, club)

  prove every game in season.remaining {
    field[game.home].matches_left > 0 and field[game.away].matches_left > 0
  }
}

proof fn only_rivals_matter(season: League, field: [Contender], results: [Size], club: Size) {
  require race.is_field_of(field, season), are_result_counts(results, season), club < field.size
  require not meets_a_guess(field[club], field, results, season.remaining)
  claim needs_no_guess(season, club)

  prove every rest: List<Result>, other: List<Result>, lots: Dice {
    if differ_only_in_guesses(season, rest, other) {
      places_with(season, rest, lots, club) == places_with(season, other, lots, club)
    }
  } by {
    race.ends_in_reach(field, season, rest)
    race.ends_in_reach(field, season, other)
    (ending, other_ending) = (ending_with(season, rest), ending_with(season, other))
    prove every rival in 0..field.size {
      if field[club].is_rival_of(field[rival]) { ending[rival] == other_ending[rival] }
    } by {
      standings.only_own_results_count(rest, other, rival)
    }

    (ranks, other_ranks) = (ranking.with_lots(ending, lots), ranking.with_lots(other_ending, lots))
    prove ending[club] == other_ending[club]
    prove every rival in 0..field.size {
      ranking.is_above(ranks, rival, club) == ranking.is_above(other_ranks, rival, club)
    }

    unfold ranking.place_in(ranks, club)
    unfold ranking.place_in(other_ranks, club)
    unfold promotion.place_in_line(ranks, season.clubs, club)
    unfold promotion.place_in_line(other_ranks, season.clubs, club)
  }
}

// The cases in which README.md says that a chance gets `few seasons`.
pub spec fn is_due_few_seasons(promotions: Int, seasons: Int) -> Bool {
  promotions < 100 or seasons - promotions < 100
}

pub fn is_chance_thin(promotions: Int, seasons: Int) -> Bool {
  min(promotions, seasons - promotions) < enough_promotions
}

// In a run this short, every chance is thin, whatever it is.
pub fn is_run_thin(seasons: Int) -> Bool { seasons < 2 * enough_promotions }

pub fn is_swing_thin(outcomes: ByOutcome, promotions_with: ByOutcome) -> Bool {
  is_chance_thin(promotions_with.sum(), outcomes.sum())
    or outcomes.any(seasons => seasons < enough_outcomes)
}

// This is Pearson's test of whether going up is independent of the outcome. The bar rises with the
// number of matches, since the largest of many swings is large even if all of them are noise.
pub fn may_be_noise(outcomes: ByOutcome, promotions_with: ByOutcome, match_count: Size) -> Bool {
  require not is_swing_thin(outcomes, promotions_with), match_count > 0

  chance = F64(promotions_with.sum()) / F64(outcomes.sum())
  var chi_squared = 0.0
  for outcome, seasons in outcomes {
    expected = chance * F64(seasons)
    chi_squared += (F64(promotions_with[outcome]) - expected).powi(2) / (expected * (1.0 - chance))
  }

  // With two degrees of freedom, luck exceeds x with a chance of exp(-x / 2).
  chi_squared < 2.0 * (F64(match_count) / false_alarm_rate).ln()
}
