// When a figure rests on too little to be trusted. The doubts about each kind of figure come first,
// and then what counts as few results, as few seasons and as noise.
part of forecast

pub table Doubt | label: Str     | meaning: Str {
  few_results   | "few results"  | "it rests on a club with under 8 results, whose strength is a guess"
  few_seasons   | "few seasons"  | "too few simulated seasons went one of the ways; raise --seasons"
  noise         | "may be noise" | "the luck of the simulation could explain a swing of this size"
}

// With fewer, over a third of a club's estimate comes from its imaginary matches.
const enough_results = 2 * strength.imaginary_matches

// With this many, a small chance has a standard error of a tenth of itself.
const enough_promotions = 100

// With this many, the chance after an outcome has a standard error of at most 1.6 points.
const enough_outcomes = 1000

// How often some match that doesn't matter to a club may pass for one that does.
const false_alarm_rate = 0.01

// A settled fate rests on neither the strengths nor the simulation.
pub fn Forecast.doubts_about_chance(self, club: Size) -> List<Doubt> {
  spec is_open = @fates[club] is :open
  spec promotions = @counts.clubs[club].promotions
  claim result.has(:few_results) == (is_open and @rests_on_few_results[club])
  claim result.has(:few_seasons) == (is_open and is_due_few_seasons(promotions, @plan.seasons))

  var doubts = List<Doubt>()
  if @fates[club] is not :open { return doubts }

  if @rests_on_few_results[club] { doubts.push(:few_results) }
  if is_chance_thin(@counts.clubs[club].promotions, @plan.seasons) { doubts.push(:few_seasons) }

  doubts
}

// A club's place is simulated too, until the season is over and no lot can change it.
fn Forecast.doubts_about_place(self, club: Size) -> List<Doubt> {
  claim result.has(:few_results) == @rests_on_few_results[club]
  claim if @season.remaining.size > 0 { result.has(:few_seasons) == (@plan.seasons < 200) }

  var doubts = List<Doubt>()
  if @rests_on_few_results[club] { doubts.push(:few_results) }

  (own, is_over) = (@current[club], @season.remaining.is_empty())
  level = @current.count(other => not own.is_ahead_of(other) and not other.is_ahead_of(own))
  if is_run_thin(@plan.seasons) and (not is_over or level > 1) { doubts.push(:few_seasons) }

  doubts
}

// Returns the doubts about a club's row of the table. Any doubt about the place of a club that's
// still in the race is a doubt about its chance too, so one flag serves for both.
pub fn Forecast.doubts_about_row(self, club: Size) -> List<Doubt> {
  if @fates[club] is :open { @doubts_about_chance(club) } else { @doubts_about_place(club) }
}

// `at` is a position in `League.remaining`.
pub fn Forecast.doubts_about_match(self, club: Size, at: Size) -> List<Doubt> {
  spec game = @season.remaining[at]
  spec seasons = @counts.outcomes[at]
  spec promotions = @counts.clubs[club].promotions_with[at].sum()
  claim result.has(:few_results)
    == (@rests_on_few_results[club]
      or results_of(@season, game.home) < 8
      or results_of(@season, game.away) < 8)
  claim result.has(:few_seasons)
    == (is_due_few_seasons(promotions, seasons.sum()) or seasons.any(count => count < 1000))
  claim result.has(:few_results) or needs_no_guess(@season, club)

  var doubts = List<Doubt>()
  fixture = @season.remaining[at]
  fewest_results = min(@results[fixture.home], @results[fixture.away])
  if @rests_on_few_results[club] or has_few_results(fewest_results) { doubts.push(:few_results) }

  outcomes = @counts.outcomes[at]
  promotions_with = @counts.clubs[club].promotions_with[at]
  if is_swing_thin(outcomes, promotions_with) {
    doubts.push(:few_seasons)
  } else if may_be_noise(outcomes, promotions_with, @season.remaining.size) {
    doubts.push(:noise)
  }

  doubts
}

fn has_few_results(played: Int) -> Bool { played < enough_results }

spec fn results_of(season: League, club: Int) -> Int {
  standings.totals_from(season.played, club).played
}

spec fn are_result_counts(counts: [Size], season: League) -> Bool {
  counts.size == season.clubs.size
    and every club, count in counts { count == results_of(season, club) }
}

// Returns how many results each club has. A walkover isn't one.
fn result_counts(season: League) -> List<Size> {
  claim are_result_counts(result, season)

  standings.tally(season.clubs.size, season.played).map(standing => standing.played)
}

// Whether a match's odds are largely a guess.
spec fn is_guessed(season: League, game: Fixture) -> Bool {
  results_of(season, game.home) < 8 or results_of(season, game.away) < 8
}

// Whether a club would have at least the other's present points, if it won all its matches.
spec fn can_catch(season: League, club: Int, other: Int) -> Bool {
  standings.totals_now(season, club).points + 3 * league.matches_of(season.remaining, club)
    >= standings.totals_now(season, other).points
}

// Whether either could yet finish above the other, going by points. A club is its own rival.
spec fn are_rivals(season: League, club: Int, other: Int) -> Bool {
  can_catch(season, club, other) and can_catch(season, other, club)
}

spec fn has_rival_in_a_guess(season: League, club: Int) -> Bool {
  any game in season.remaining {
    is_guessed(season, game)
      and (are_rivals(season, club, game.home) or are_rivals(season, club, game.away))
  }
}

// The cases in which README.md says that a club's figures get `few results`.
pub spec fn is_due_few_results(season: League, club: Int) -> Bool {
  (season.remaining.size > 0 and results_of(season, club) < 8) or has_rival_in_a_guess(season, club)
}

spec fn differ_only_in_guesses(season: League, rest: [Result], other: [Result]) -> Bool {
  league.are_results_of(rest, season.remaining)
    and league.are_results_of(other, season.remaining)
    and every at, game in season.remaining { is_guessed(season, game) or rest[at] == other[at] }
}

// A club's place in the table, and in the line for promotion.
spec fn places_with(season: League, rest: [Result], lots: Dice, club: Int) -> (Int, Int) {
  ranks = ranking.with_lots(ending_with(season, rest), lots)
  (ranking.place_in(ranks, club), promotion.place_in_line(ranks, season.clubs, club))
}

// Whether a club finishes in the same places, however the guessed matches go.
pub spec fn needs_no_guess(season: League, club: Int) -> Bool {
  opaque
  every rest: List<Result>, other: List<Result>, lots: Dice {
    if differ_only_in_guesses(season, rest, other) {
      places_with(season, rest, lots, club) == places_with(season, other, lots, club)
    }
  }
}

// Whether the club, or a rival for its place, has a guessed match to play.
fn meets_a_guess(
  club: Contender,
  field: [Contender],
  results: [Size],
  remaining: [Fixture],
) -> Bool {
  proved require league.are_between(remaining, field.size), results.size == field.size
  claim never panics

  remaining.any(game => {
    has_few_results(min(results[game.home], results[game.away]))
      and (club.is_rival_of(field[game.home]) or club.is_rival_of(field[game.away]))
  })
}

// Returns, for each club, whether its figures rest on few results. Strengths are only in doubt
// while there are matches to play.
fn resting_on_few_results(season: League) -> List<Bool> {
  claim are_few_results_flags(result, season)

  field = race.field_of(season)
  results = result_counts(season)
  prove every club in 0..field.size {
    if not meets_a_guess(field[club], field, results, season.remaining) {
      needs_no_guess(season, club)
    }
  } by {
    only_rivals_matter(season, field, results, club)
  }

  prove every club in 0..field.size {
    meets_a_guess(field[club], field, results, season.remaining)
      == has_rival_in_a_guess(season, club)
  } by {
    rivals_go_by_points(season, field, results, club)
  }

  List.filled_by(
    field.size,
    club => (has_few_results(results[club]) and not season.remaining.is_empty())
      or meets_a_guess(field[club], field, results, season.remaining),
  )
}

// Whether just the right clubs have `few results`, and no guess can move a club that lacks it.
spec fn are_few_results_flags(flags: [Bool], season: League) -> Bool {
  flags.size == season.clubs.size and every club, is_flagged in flags {
    is_flagged == is_due_few_results(season, club) and (is_flagged or needs_no_guess(season, club))
  }
}

// The cases in which README.md says that a chance gets `few seasons`.
pub spec fn is_due_few_seasons(promotions: Int, seasons: Int) -> Bool {
  promotions < 100 or seasons - promotions < 100
}

fn is_chance_thin(promotions: Int, seasons: Int) -> Bool {
  min(promotions, seasons - promotions) < enough_promotions
}

// In a run this short, every chance is thin, whatever it is.
fn is_run_thin(seasons: Int) -> Bool { seasons < 2 * enough_promotions }

fn is_swing_thin(outcomes: ByOutcome, promotions_with: ByOutcome) -> Bool {
  is_chance_thin(promotions_with.sum(), outcomes.sum())
    or outcomes.any(seasons => seasons < enough_outcomes)
}

// This is Pearson's test of whether going up is independent of the outcome. The bar rises with the
// number of matches, since the largest of many swings is large even if all of them are noise.
fn may_be_noise(outcomes: ByOutcome, promotions_with: ByOutcome, match_count: Size) -> Bool {
  require not is_swing_thin(outcomes, promotions_with), match_count > 0

  chance = F64(promotions_with.sum()) / F64(outcomes.sum())
  var chi_squared = 0.0
  for outcome, seasons in outcomes {
    expected = chance * F64(seasons)
    chi_squared += (F64(promotions_with[outcome]) - expected).powi(2) / (expected * (1.0 - chance))
  }

  // With two degrees of freedom, luck exceeds x with a chance of exp(-x / 2).
  chi_squared < 2.0 * (F64(match_count) / false_alarm_rate).ln()
}
