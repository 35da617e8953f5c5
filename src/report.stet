// The text that the command prints.
part message

import printf
import unicode
import ./evidence { Doubt, is_due_few_results, is_due_few_seasons, needs_no_guess, results_of }
import ./importance { KeyMatch }
import ./league { League }
import ./race { Fate }
import ./simulation { Counts, Outcome, Plan }
import ./standings { Standing }

fn signed(number: Int) -> Text {
  if number > 0 { "+{number}" } else { "{number}" }
}

// A simulation can't show that something is impossible or certain, so this never says 0% or 100%.
fn percent(part: Int, whole: Int) -> Text {
  require 0 <= part <= whole, whole > 0
  claim result.ends_with("%")

  share = 100.0 * F64(part) / F64(whole)
  if share < 0.1 { "<0.1%" } else if share > 99.9 { ">99.9%" } else { "{share.to_fixed(1)}%" }
}

// Returns the range of places that's left without the best and the worst tenth of the seasons.
fn likely_places(places: [Int]) -> Text {
  seasons = places.sum()
  tenth = seasons / 10
  var best = 1, worst = 1, so_far = 0
  for count in places {
    so_far += count
    if so_far <= tenth { best += 1 }
    if seasons - so_far > tenth { worst += 1 }
  }

  if best == worst { "{best}" } else { "{best}-{worst}" }
}

pub type Report {
  season: League,
  plan: Plan,
  counts: Counts,
  current: List<Standing>,
  results: List<Size>,
  fates: List<Fate>,
  rests_on_few_results: List<Bool>,
}
  claim race.are_sure(@fates, @season, @plan.promoted)
  claim evidence.are_few_results_flags(@rests_on_few_results, @season)
  claim @current.size == @season.clubs.size
  claim every club, standing in @current {
    standing.totals() == standings.totals_now(@season, club)
  }
  claim evidence.are_result_counts(@results, @season)

pub fn Report.new(season: League, plan: Plan, take counts: Counts) -> Report {
  Report {
    season,
    plan,
    counts,
    current: standings.table_after(season, season.played),
    results: evidence.result_counts(season),
    fates: race.fates(season, plan.promoted),
    rests_on_few_results: evidence.resting_on_few_results(season),
  }
}

fn Report.chance(self, club: Size) -> Text {
  // These words are only shown for a fate that's sure.
  claim (result == "certain") == (@fates[club] is :up)
  claim (result == "out") == (@fates[club] is :out)
  claim (result == "barred") == @season.clubs[club].is_barred

  match @fates[club] {
    :up => "certain"
    :out => "out"
    :barred => "barred"
    :open => percent(@counts.clubs[club].promotions, @plan.seasons)
  }
}

// A settled fate rests on neither the strengths nor the simulation.
fn Report.doubts_about_chance(self, club: Size) -> List<Doubt> {
  spec is_open = @fates[club] is :open
  spec promotions = @counts.clubs[club].promotions
  claim result.has(:few_results) == (is_open and @rests_on_few_results[club])
  claim result.has(:few_seasons) == (is_open and is_due_few_seasons(promotions, @plan.seasons))

  var doubts = List<Doubt>()
  if @fates[club] is not :open { return doubts }

  if @rests_on_few_results[club] { doubts.push(:few_results) }
  if evidence.is_chance_thin(@counts.clubs[club].promotions, @plan.seasons) {
    doubts.push(:few_seasons)
  }

  doubts
}

// A club's place is simulated too, until the season is over and no lot can change it.
fn Report.doubts_about_place(self, club: Size) -> List<Doubt> {
  claim result.has(:few_results) == @rests_on_few_results[club]
  claim if @season.remaining.size > 0 { result.has(:few_seasons) == (@plan.seasons < 200) }

  var doubts = List<Doubt>()
  if @rests_on_few_results[club] { doubts.push(:few_results) }

  (own, is_over) = (@current[club], @season.remaining.is_empty())
  level = @current.count(other => not own.is_ahead_of(other) and not other.is_ahead_of(own))
  if evidence.is_run_thin(@plan.seasons) and (not is_over or level > 1) {
    doubts.push(:few_seasons)
  }

  doubts
}

// `at` is a position in `League.remaining`.
fn Report.doubts_about_match(self, club: Size, at: Size) -> List<Doubt> {
  spec game = @season.remaining[at]
  spec seasons = @counts.outcomes[at]
  spec promotions = @counts.clubs[club].promotions_with[at].sum()
  claim result.has(:few_results)
    == (@rests_on_few_results[club]
      or results_of(@season, game.home) < 8
      or results_of(@season, game.away) < 8)
  claim result.has(:few_seasons)
    == (is_due_few_seasons(promotions, seasons.sum()) or seasons.any(count => count < 1000))
  claim result.has(:few_results) or needs_no_guess(@season, club)

  var doubts = List<Doubt>()
  fixture = @season.remaining[at]
  fewest_results = min(@results[fixture.home], @results[fixture.away])
  if @rests_on_few_results[club] or evidence.has_few_results(fewest_results) {
    doubts.push(:few_results)
  }

  outcomes = @counts.outcomes[at]
  promotions_with = @counts.clubs[club].promotions_with[at]
  if evidence.is_swing_thin(outcomes, promotions_with) {
    doubts.push(:few_seasons)
  } else if evidence.may_be_noise(outcomes, promotions_with, @season.remaining.size) {
    doubts.push(:noise)
  }

  doubts
}

fn flag_text(doubts: [Doubt]) -> Text {
  if doubts.is_empty() { "" } else { "! {doubts.map(doubt => doubt.label).join(", ")}" }
}

// Returns the text that flags these doubts, and adds them to the ones that need explaining.
fn flag(doubts: [Doubt], edit flagged: Set<Doubt>) -> Text {
  claim result.starts_with("!") == (doubts.size > 0)
  claim result.starts_with("! few results") == (doubts.first() == :few_results)

  flagged.extend(doubts)
  flag_text(doubts)
}

// Returns the flag for a club's row of the table. Any doubt about the place of a club that's still
// in the race is a doubt about its chance too, so one flag serves for both.
fn Report.row_flag(self, club: Size, edit flagged: Set<Doubt>) -> Text {
  claim result.starts_with("! few results") == is_due_few_results(@season, club)

  // While there are matches to play, no row of a short run goes without a flag.
  claim if @season.remaining.size > 0 and @plan.seasons < 200 { result.starts_with("!") }

  // Nor does a chance that rests on a handful of seasons, however long the run.
  spec promotions = @counts.clubs[club].promotions
  claim if @fates[club] is :open and is_due_few_seasons(promotions, @plan.seasons) {
    result.starts_with("!")
  }

  // Nothing in a row without a flag turns on a match of any club that has few results.
  claim result.starts_with("!") or needs_no_guess(@season, club)

  if @fates[club] is :open { return flag(@doubts_about_chance(club), edit flagged) }

  text = flag(@doubts_about_place(club), edit flagged)
  if text.is_empty() { text } else { "{text} (likely place)" }
}

fn doubt_legend(flagged: Set<Doubt>) -> Text {
  if flagged.is_empty() { return "" }

  var legend = "\n! marks thin evidence:\n"
  for doubt in Doubt.all {
    if flagged.has(doubt) { legend.add("  {doubt.label}: {doubt.meaning}.\n") }
  }

  legend
}

fn Report.heading(self) -> Text {
  played = @season.played.size + @season.walkovers.size
  "{played.with_noun("match", "matches")} played, "
    + "{@season.remaining.size.with_commas()} to play, "
    + "{@plan.promoted} of {@season.clubs.size} clubs to go up. "
    + "Seasons simulated: {@plan.seasons.with_commas()} (seed {@plan.seed}).\n"
}

fn Report.league_table(self, edit flagged: Set<Doubt>) -> Text {
  var rows: List<List<Text>> = [["Club", "Played", "GD", "Points", "Likely place", "Promotion"]]
  for club in standings.table_order(@current) {
    standing = @current[club]
    rows.push([
      @season.clubs[club].name,
      "{standing.played}",
      signed(standing.difference()),
      "{standing.points}",
      likely_places(@counts.clubs[club].places),
      @chance(club),
      @row_flag(club, edit flagged),
    ])
  }

  unicode.format_table(rows, [:left, :right, :right, :right, :right, :right])
}

fn Report.points_rulings(self) -> Text {
  var adjusted = List<Text>()
  for number in standings.table_order(@current) {
    club = @season.clubs[number]
    if club.adjustment != 0 {
      adjusted.push("{printf.replace_control_chars(club.name)} {signed(club.adjustment)}")
    }
  }

  if adjusted.is_empty() { "" } else { "\nPoints include rulings: {adjusted.join(", ")}.\n" }
}

fn Report.match_row(self, club: Size, key: KeyMatch) -> List<Text> {
  fixture = @season.remaining[key.fixture]
  date = if fixture.date.is_empty() { "" } else { " ({fixture.date})" }
  var row: List<Text> = [
    "  {@season.clubs[fixture.home].name} v {@season.clubs[fixture.away].name}{date}",
    if key.swing < 0.001 { "<0.1" } else { (100.0 * key.swing).to_fixed(1) },
  ]

  promotions_with = @counts.clubs[club].promotions_with[key.fixture]
  for outcome, seasons in @counts.outcomes[key.fixture] {
    row.push(if seasons == 0 { "-" } else { percent(promotions_with[outcome], seasons) })
  }

  row
}

const key_match_legend = """
  The matches that matter most. Swing is how many percentage points the result should move the
  club's chance. After it comes that chance if the match is a home win, a draw or an away win.
  """

// All clubs share one table, so that their columns line up.
fn Report.key_matches(self, limit: Size, edit flagged: Set<Doubt>) -> Text {
  if limit == 0 or @season.remaining.is_empty() { return "" }

  var rows = List<List<Text>>(), unmoved = List<Text>()
  for club in standings.table_order(@current) {
    keys = importance.key_matches(@counts, club, limit)
    if keys.is_empty() {
      if @fates[club] is :open {
        unmoved.push(printf.replace_control_chars(@season.clubs[club].name))
      }

      continue
    }

    rows.push([])
    rows.push([
      "{@season.clubs[club].name}: {@chance(club)}",
      "Swing",
      "Home win",
      "Draw",
      "Away win",
    ])
    for key in keys {
      var row = @match_row(club, key)
      row.push(flag(@doubts_about_match(club, key.fixture), edit flagged))
      rows.push(row)
    }
  }

  var text = ""
  if not rows.is_empty() {
    text.add("\n{key_match_legend}\n")
    text.add(unicode.format_table(rows, [:left, :right, :right, :right, :right]))
  }

  if not unmoved.is_empty() {
    text.add("\nNo match moved these clubs' chances in this run: {unmoved.join(", ")}.\n")
  }

  text
}

pub fn Report.text(self, matches_per_club: Size) -> Text {
  var flagged = Set<Doubt>()
  chances = @league_table(edit flagged)
  matches = @key_matches(matches_per_club, edit flagged)
  "{@heading()}\n{chances}{@points_rulings()}{matches}{doubt_legend(flagged)}"
}
