import ./helpers { forecast_of, league_of, result, some_promoted, uneven_league }
import ./league { Club, League }

expect whole_percent(404, 1000) == "40%"
expect whole_percent(405, 1000) == "41%"
expect whole_percent(29, 200) == "15%"  // As floats, 29 / 200 * 100 is just under 14.5.
expect whole_percent(each(0, 1), 201) == "<1%"
expect whole_percent(1, 200) == "1%"
expect whole_percent(198, 199) == "99%"
expect whole_percent(each(199, 200), 200) == ">99%"
expect whole_percent(Int.max_value() / 2, Int.max_value()) == "50%"

fn model_chance(promotions: Int, seasons: Int) -> Text {
  if seasons == 0 { return "-" }
  if 200 * promotions < seasons { return "<1%" }
  if 200 * promotions >= 199 * seasons { return ">99%" }
  "{(200 * promotions + seasons) / (2 * seasons)}%"
}

table model_flag(few_results: Bool, few_seasons: Bool) -> Str {
  false | false => ""
  true  | false => " ! few results"
  false | true  => " ! few seasons"
  true  | true  => " ! few results, few seasons"
}

// The message as README.md describes it, for a league with no dates.
fn model_message(forecast: Forecast, club: Size) -> Text {
  name = "Club {club}"
  left = match forecast.season.remaining.count(game => game.home == club or game.away == club) {
    0 => "no matches"
    1 => "1 match"
    more => "{more} matches"
  }

  match chance(forecast, club) {
    "certain" => return "{name}: certain to go up, with {left} left.\n"
    "out" => return "{name}: out of the race, with {left} left.\n"
    "barred" => return "{name}: barred from going up.\n"
    else => {}
  }

  (counted, seasons) = (forecast.counts.clubs[club], forecast.plan.seasons)
  few_results = forecast.rests_on_few_results[club]
  few_seasons = counted.promotions < 100 or seasons - counted.promotions < 100
  first = "{name}: {model_chance(counted.promotions, seasons)} to go up."
    + "{model_flag(few_results, few_seasons)}\n"

  for at, game in forecast.season.remaining {
    outcomes = forecast.counts.outcomes[at]
    chances = [0, 1, 2].map(k => model_chance(counted.promotions_with[at][k], outcomes[k]))
    ending = "with a loss.{model_flag(few_results, few_seasons or outcomes.any(n => n < 1000))}\n"
    if game.home == club {
      return "{first}Next: home to Club {game.away}. {chances[0]} with a win, "
        + "{chances[1]} with a draw, {chances[2]} {ending}"
    }

    if game.away == club {
      return "{first}Next: away to Club {game.home}. {chances[2]} with a win, "
        + "{chances[1]} with a draw, {chances[0]} {ending}"
    }
  }

  first
}

test "each club's message has its own figures and flags" (seed: u32, pick: u32) {
  season = uneven_league(seed)
  forecast = forecast_of(season, each(3, 5000), some_promoted(season, pick))
  for club in 0..season.clubs.size {
    expect message(forecast, club) == model_message(forecast, club)
  }
}

test "an outcome that never came up has a dash, and is flagged" {
  // Clubs 0 and 1 are level, and each is sure to rout club 2 again.
  played = List.filled(8, result(0, 2, 40, 0)) + List.filled(8, result(1, 2, 40, 0))
  lines = message(forecast_of(league_of(3, played, [(0, 2), (1, 2)]), 1000), 0).lines()
  expect lines[0].ends_with("% to go up.")
  expect lines[1].ends_with("% with a win, - with a draw, - with a loss. ! few seasons")
}

test "a next match that hardly matters is still shown, with no flag for noise" {
  // Clubs 0 and 1 are level, and one of their many matches is lost in the luck of the run.
  played = List.filled(8, result(0, 1, 1, 1))
  forecast = forecast_of(league_of(2, played, List.filled(1000, (Size(0), Size(1)))), 4000)
  expect forecast.doubts_about_match(0, 0) == [:noise]
  expect message(forecast, 0).ends_with("% with a loss.\n")
}

test "no name or date can add a line to the message, or send a control character" {
  season = League {
    clubs: [Club { name: "A\nB" }, Club { name: "C\u{1b}" }],
    played: [],
    remaining: [Fixture { home: 0, away: 1, date: "1\nMay" }],
  }

  printed = message(forecast_of(season, 10), 0)
  expect printed.starts_with("A\u{fffd}B: ")
  expect printed.contains("\nNext: home to C\u{fffd} (1\u{fffd}May). ")
}
