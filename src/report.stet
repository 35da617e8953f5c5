// The text that the command prints. This file lays out the report.
part message

import printf
import unicode
import ./forecast as forecasts {
  Doubt, Forecast, is_due_few_results, is_due_few_seasons, needs_no_guess,
}
import ./importance { KeyMatch }
import ./league { Fixture }
import ./simulation { Outcome }
import ./standings

fn signed(number: Int) -> Text {
  if number > 0 { "+{number}" } else { "{number}" }
}

// A simulation can't show that something is impossible or certain, so this never says 0% or 100%.
fn percent(part: Int, whole: Int) -> Text {
  require 0 <= part <= whole, whole > 0
  claim result.ends_with("%")

  share = 100.0 * F64(part) / F64(whole)
  if share < 0.1 { "<0.1%" } else if share > 99.9 { ">99.9%" } else { "{share.to_fixed(1)}%" }
}

// Returns the range of places that's left without the best and the worst tenth of the seasons.
fn likely_places(places: [Int]) -> Text {
  seasons = places.sum()
  tenth = seasons / 10
  var best = 1, worst = 1, so_far = 0
  for count in places {
    so_far += count
    if so_far <= tenth { best += 1 }
    if seasons - so_far > tenth { worst += 1 }
  }

  if best == worst { "{best}" } else { "{best}-{worst}" }
}

fn chance(forecast: Forecast, club: Size) -> Text {
  // These words are only shown for a fate that's sure.
  claim (result == "certain") == (forecast.fates[club] is :up)
  claim (result == "out") == (forecast.fates[club] is :out)
  claim (result == "barred") == forecast.season.clubs[club].is_barred

  match forecast.fates[club] {
    :up => "certain"
    :out => "out"
    :barred => "barred"
    :open => percent(forecast.counts.clubs[club].promotions, forecast.plan.seasons)
  }
}

fn flag_text(doubts: [Doubt]) -> Text {
  claim result.starts_with("!") == (doubts.size > 0)
  claim result.starts_with("! few results") == (doubts.first() == :few_results)

  if doubts.is_empty() { "" } else { "! {doubts.map(doubt => doubt.label).join(", ")}" }
}

// Returns the last cell of a club's row of the table, and adds its doubts to the legend.
fn row_flag(forecast: Forecast, club: Size, edit legend: Set<Doubt>) -> Text {
  claim result.starts_with("! few results") == is_due_few_results(forecast.season, club)

  // While there are matches to play, no row of a short run goes without a flag.
  claim if forecast.season.remaining.size > 0 and forecast.plan.seasons < 200 {
    result.starts_with("!")
  }

  // Nor does a chance that rests on a handful of seasons, however long the run.
  spec promotions = forecast.counts.clubs[club].promotions
  claim if forecast.fates[club] is :open and is_due_few_seasons(promotions, forecast.plan.seasons) {
    result.starts_with("!")
  }

  // Nothing in a row without a flag turns on a match of any club that has few results.
  claim result.starts_with("!") or needs_no_guess(forecast.season, club)

  doubts = forecast.doubts_about_row(club)
  legend.extend(doubts)
  flag = flag_text(doubts)
  if flag.is_empty() or forecast.fates[club] is :open { flag } else { "{flag} (likely place)" }
}

fn legend_text(legend: Set<Doubt>) -> Text {
  if legend.is_empty() { return "" }

  var lines = "\n! marks thin evidence:\n"
  for doubt in Doubt.all {
    if legend.has(doubt) { lines.add("  {doubt.label}: {doubt.meaning}.\n") }
  }

  lines
}

fn heading(forecast: Forecast) -> Text {
  played = forecast.season.played.size + forecast.season.walkovers.size
  "{played.with_noun("match", "matches")} played, "
    + "{forecast.season.remaining.size.with_commas()} to play, "
    + "{forecast.plan.promoted} of {forecast.season.clubs.size} clubs to go up. "
    + "Seasons simulated: {forecast.plan.seasons.with_commas()} (seed {forecast.plan.seed}).\n"
}

fn league_table(forecast: Forecast, edit legend: Set<Doubt>) -> Text {
  var rows: List<List<Text>> = [["Club", "Played", "GD", "Points", "Likely place", "Promotion"]]
  for club in standings.table_order(forecast.current) {
    standing = forecast.current[club]
    rows.push([
      forecast.season.clubs[club].name,
      "{standing.played}",
      signed(standing.difference()),
      "{standing.points}",
      likely_places(forecast.counts.clubs[club].places),
      chance(forecast, club),
      row_flag(forecast, club, edit legend),
    ])
  }

  unicode.format_table(rows, [:left, :right, :right, :right, :right, :right])
}

fn points_rulings(forecast: Forecast) -> Text {
  var adjusted = List<Text>()
  for number in standings.table_order(forecast.current) {
    club = forecast.season.clubs[number]
    if club.adjustment != 0 {
      adjusted.push("{printf.replace_control_chars(club.name)} {signed(club.adjustment)}")
    }
  }

  if adjusted.is_empty() { "" } else { "\nPoints include rulings: {adjusted.join(", ")}.\n" }
}

fn date_suffix(fixture: Fixture) -> Text {
  if fixture.date.is_empty() { "" } else { " ({fixture.date})" }
}

// Returns a club's chance if a match has this outcome, or a dash if it never did.
fn chance_with(
  forecast: Forecast,
  club: Size,
  at: Size,
  outcome: Outcome,
  format: fn(Int, Int) -> Text,
) -> Text {
  seasons = forecast.counts.outcomes[at][Int(outcome)]
  promotions = forecast.counts.clubs[club].promotions_with[at][Int(outcome)]
  if seasons == 0 { "-" } else { format(promotions, seasons) }
}

fn match_row(forecast: Forecast, club: Size, key: KeyMatch) -> List<Text> {
  fixture = forecast.season.remaining[key.fixture]
  clubs = forecast.season.clubs
  var row: List<Text> = [
    "  {clubs[fixture.home].name} v {clubs[fixture.away].name}{date_suffix(fixture)}",
    if key.swing < 0.001 { "<0.1" } else { (100.0 * key.swing).to_fixed(1) },
  ]

  for outcome in Outcome.all {
    row.push(chance_with(forecast, club, key.fixture, outcome, percent))
  }

  row
}

const key_match_legend = """
  The matches that matter most. Swing is how many percentage points the result should move the
  club's chance. After it comes that chance if the match is a home win, a draw or an away win.
  """

// All clubs share one table, so that their columns line up.
fn key_matches(forecast: Forecast, limit: Size, edit legend: Set<Doubt>) -> Text {
  if limit == 0 or forecast.season.remaining.is_empty() { return "" }

  var rows = List<List<Text>>(), unmoved = List<Text>()
  for club in standings.table_order(forecast.current) {
    keys = importance.key_matches(forecast.counts, club, limit)
    if keys.is_empty() {
      if forecast.fates[club] is :open {
        unmoved.push(printf.replace_control_chars(forecast.season.clubs[club].name))
      }

      continue
    }

    rows.push([])
    rows.push([
      "{forecast.season.clubs[club].name}: {chance(forecast, club)}",
      "Swing",
      "Home win",
      "Draw",
      "Away win",
    ])
    for key in keys {
      doubts = forecast.doubts_about_match(club, key.fixture)
      legend.extend(doubts)
      rows.push(match_row(forecast, club, key) + [flag_text(doubts)])
    }
  }

  var text = ""
  if not rows.is_empty() {
    text.add("\n{key_match_legend}\n")
    text.add(unicode.format_table(rows, [:left, :right, :right, :right, :right]))
  }

  if not unmoved.is_empty() {
    text.add("\nNo match moved these clubs' chances in this run: {unmoved.join(", ")}.\n")
  }

  text
}

pub fn text(forecast: Forecast, matches_per_club: Size) -> Text {
  var legend = Set<Doubt>()
  chances = league_table(forecast, edit legend)
  matches = key_matches(forecast, matches_per_club, edit legend)
  "{heading(forecast)}\n{chances}{points_rulings(forecast)}{matches}{legend_text(legend)}"
}
