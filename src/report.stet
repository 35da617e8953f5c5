// The text that the command prints.
import unicode
import ./league { League }
import ./race { Fate }
import ./simulation { Counts, Plan }
import ./standings

fn signed(number: Int) -> Text {
  if number > 0 { "+{number}" } else { "{number}" }
}

// A simulation can't show that something is impossible or certain, so this never says 0% or 100%.
fn percent(part: Int, whole: Int) -> Text {
  require 0 <= part <= whole, whole > 0

  share = 100.0 * F64(part) / F64(whole)
  if share < 0.1 { "<0.1%" } else if share > 99.9 { ">99.9%" } else { "{share.to_fixed(1)}%" }
}

fn chance(fate: Fate, promotions: Int, seasons: Int) -> Text {
  match fate {
    :up => "certain"
    :out => "out"
    :open => percent(promotions, seasons)
  }
}

// Returns the range of places that's left without the best and the worst tenth of the seasons.
fn likely_places(places: [Int]) -> Text {
  tenth = places.sum() / 10
  var best = 0, worst = places.size - 1
  while places[..=best].sum() <= tenth { best += 1 }
  while places[worst..].sum() <= tenth { worst -= 1 }
  if best == worst { "{best + 1}" } else { "{best + 1}-{worst + 1}" }
}

fn heading(season: League, plan: Plan) -> Text {
  "{season.played.size.with_noun("match", "matches")} played, {season.remaining.size} to play, "
    + "{plan.promoted} of {season.clubs.size} clubs to go up. "
    + "Seasons simulated: {plan.seasons.with_commas()} (seed {plan.seed}).\n"
}

fn league_table(season: League, plan: Plan, counts: Counts) -> Text {
  current = standings.tally(season.clubs.size, season.played)
  fates = race.fates(season, plan.promoted)
  var rows: List<List<Text>> = [["Club", "Played", "GD", "Points", "Likely place", "Promotion"]]
  for club in standings.table_order(current) {
    standing = current[club]
    rows.push([
      season.clubs[club],
      "{standing.played}",
      signed(standing.difference()),
      "{standing.points}",
      likely_places(counts.clubs[club].places),
      chance(fates[club], counts.clubs[club].promotions, plan.seasons),
    ])
  }

  unicode.format_table(rows, [:left, :right, :right, :right, :right, :right])
}

pub fn text(season: League, plan: Plan, counts: Counts) -> Text {
  "{heading(season, plan)}\n{league_table(season, plan, counts)}"
}
