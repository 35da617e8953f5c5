import server/scenarios { CommandResult, run_command }
import ./helpers { forecast_of, league_of, match_header, result, some_promoted, uneven_league }
import ./league { Club, League }
import ./main { expect_from_both, odds, refusal, sample, with_tool }

expect whole_percent(404, 1000) == "40%"
expect whole_percent(405, 1000) == "41%"
expect whole_percent(29, 200) == "15%"  // As floats, 29 / 200 * 100 is just under 14.5.
expect whole_percent(each(0, 1), 201) == "<1%"
expect whole_percent(1, 200) == "1%"
expect whole_percent(198, 199) == "99%"
expect whole_percent(each(199, 200), 200) == ">99%"
expect whole_percent(Int.max_value() / 2, Int.max_value()) == "50%"

fn model_chance(promotions: Int, seasons: Int) -> Text {
  if seasons == 0 { return "-" }
  if 200 * promotions < seasons { return "<1%" }
  if 200 * promotions >= 199 * seasons { return ">99%" }
  "{(200 * promotions + seasons) / (2 * seasons)}%"
}

table model_flag(few_results: Bool, few_seasons: Bool) -> Str {
  false | false => ""
  true  | false => " ! few results"
  false | true  => " ! few seasons"
  true  | true  => " ! few results, few seasons"
}

// The message as README.md describes it, for a league with no dates.
fn model_message(forecast: Forecast, club: Size) -> Text {
  name = "Club {club}"
  left = match forecast.season.remaining.count(game => game.home == club or game.away == club) {
    0 => "no matches"
    1 => "1 match"
    more => "{more} matches"
  }

  match chance(forecast, club) {
    "certain" => return "{name}: certain to go up, with {left} left.\n"
    "out" => return "{name}: out of the race, with {left} left.\n"
    "barred" => return "{name}: barred from going up.\n"
    else => {}
  }

  (counted, seasons) = (forecast.counts.clubs[club], forecast.plan.seasons)
  few_results = forecast.rests_on_few_results[club]
  few_seasons = counted.promotions < 100 or seasons - counted.promotions < 100
  first = "{name}: {model_chance(counted.promotions, seasons)} to go up."
    + "{model_flag(few_results, few_seasons)}\n"

  for at, game in forecast.season.remaining {
    outcomes = forecast.counts.outcomes[at]
    chances = [0, 1, 2].map(k => model_chance(counted.promotions_with[at][k], outcomes[k]))
    ending = "with a loss.{model_flag(few_results, few_seasons or outcomes.any(n => n < 1000))}\n"
    if game.home == club {
      return "{first}Next: home to Club {game.away}. {chances[0]} with a win, "
        + "{chances[1]} with a draw, {chances[2]} {ending}"
    }

    if game.away == club {
      return "{first}Next: away to Club {game.home}. {chances[2]} with a win, "
        + "{chances[1]} with a draw, {chances[0]} {ending}"
    }
  }

  first
}

test "each club's message has its own figures and flags" (seed: u32, pick: u32) {
  season = uneven_league(seed)
  forecast = forecast_of(season, each(3, 5000), some_promoted(season, pick))
  for club in 0..season.clubs.size {
    expect message(forecast, club) == model_message(forecast, club)
  }
}

test "an outcome that never came up has a dash, and is flagged" {
  // Clubs 0 and 1 are level, and each is sure to rout club 2 again.
  played = List.filled(8, result(0, 2, 40, 0)) + List.filled(8, result(1, 2, 40, 0))
  lines = message(forecast_of(league_of(3, played, [(0, 2), (1, 2)]), 1000), 0).lines()
  expect lines[0].ends_with("% to go up.")
  expect lines[1].ends_with("% with a win, - with a draw, - with a loss. ! few seasons")
}

test "a next match that hardly matters is still shown, with no flag for noise" {
  // Clubs 0 and 1 are level, and one of their many matches is lost in the luck of the run.
  played = List.filled(8, result(0, 1, 1, 1))
  forecast = forecast_of(league_of(2, played, List.filled(1000, (Size(0), Size(1)))), 4000)
  expect forecast.doubts_about_match(0, 0) == [:noise]
  expect message(forecast, 0).ends_with("% with a loss.\n")
}

test "no name or date can add a line to the message, or send a control character" {
  season = League {
    clubs: [Club { name: "A\nB" }, Club { name: "C\u{1b}" }],
    played: [],
    remaining: [Fixture { home: 0, away: 1, date: "1\nMay" }],
  }

  printed = message(forecast_of(season, 10), 0)
  expect printed.starts_with("A\u{fffd}B: ")
  expect printed.contains("\nNext: home to C\u{fffd} (1\u{fffd}May). ")
}

const seven_clubs = """
  date,home,away,home_goals,away_goals
  week 1,Birch,Gorse,0,1
  week 1,Fir Hill,Cedar,1,1
  week 1,Dale,Elm Park,1,3
  week 2,Ash Vale,Gorse,2,0
  week 2,Birch,Elm Park,1,1
  week 2,Dale,Cedar,1,2
  week 3,Fir Hill,Ash Vale,2,3
  week 3,Gorse,Elm Park,1,0
  week 3,Birch,Cedar,2,3
  week 4,Ash Vale,Elm Park,1,1
  week 4,Dale,Fir Hill,2,5
  week 4,Gorse,Cedar,2,2
  week 5,Dale,Ash Vale,0,2
  week 5,Elm Park,Cedar,2,5
  week 5,Birch,Fir Hill,2,3
  week 6,Ash Vale,Cedar,1,4
  week 6,Birch,Dale,1,3
  week 6,Gorse,Fir Hill,1,1
  week 7,Birch,Ash Vale,0,1
  week 7,Gorse,Dale,2,0
  week 7,Elm Park,Fir Hill,4,4
  week 8,Gorse,Birch,5,2
  week 8,Cedar,Fir Hill,0,1
  week 8,Elm Park,Dale,3,0
  week 9,Gorse,Ash Vale,2,0
  week 9,Elm Park,Birch,2,1
  week 9,Cedar,Dale,3,0
  week 10,Ash Vale,Fir Hill,0,0
  week 10,Elm Park,Gorse,4,1
  week 10,Cedar,Birch,3,0
  week 11,Elm Park,Ash Vale,,
  week 11,Fir Hill,Dale,,
  week 11,Cedar,Gorse,,
  week 12,Ash Vale,Dale,,
  week 12,Cedar,Elm Park,,
  week 12,Fir Hill,Birch,,
  week 13,Cedar,Ash Vale,,
  week 13,Dale,Birch,,
  week 13,Fir Hill,Gorse,,
  week 14,Ash Vale,Birch,,
  week 14,Dale,Gorse,,
  week 14,Fir Hill,Elm Park,,
  """

fn message_for(club: Str, arguments: Str = "", input: Str = seven_clubs) -> CommandResult {
  run_command("- --promoted 2 --seasons 10000 --club \"{club}\" {arguments}", input: input)
}

test "a club is told its chance, and what its next match means" with scenarios {
  expected = """
    Fir Hill: 33% to go up.
    Next: home to Dale (week 11). 39% with a win, 21% with a draw, 12% with a loss.

    """

  with_tool(() => {
    expect message_for("Fir Hill") == CommandResult { stdout: expected }
  })
}

test "an away win is the club's own, and 40.5% rounds up" with scenarios {
  expected = """
    Gorse: 41% to go up.
    Next: away to Cedar (week 11). 70% with a win, 37% with a draw, 26% with a loss.

    """

  with_tool(() => {
    expect message_for("GORSE", "--seed 1935 --plain --matches 0")
      == CommandResult { stdout: expected }
  })
}

test "a next match with no date has no brackets" with scenarios {
  date = each("", "\u{a0}")
  input = "date,{match_header}"
    + seven_clubs.lines()[1..].map(row => "{date},{row.cut(',').1 else ""}\n").join("")

  expected = """
    Elm Park: 30% to go up.
    Next: home to Ash Vale. 54% with a win, 23% with a draw, 9% with a loss.

    """

  with_tool(() => {
    scenarios.write_file("rulings.csv", "club,ruling\nCedar,barred\n")
    expect message_for("elm  park", "--rulings rulings.csv", input)
      == CommandResult { stdout: expected }
  })
}

test "a club with no match left is told just its chance" with scenarios {
  input = seven_clubs
    .replace("Cedar,Gorse,,", "Cedar,Gorse,1,1")
    .replace("Fir Hill,Gorse,,", "Fir Hill,Gorse,1,1")
    .replace("Dale,Gorse,,", "Dale,Gorse,1,1")

  with_tool(() => {
    expect message_for("Gorse", input: input) == CommandResult { stdout: "Gorse: 9% to go up.\n" }
  })
}

test "a settled fate takes one line" with scenarios {
  with_tool(() => {
    scenarios.write_file("awarded.csv", "club,ruling\nCedar,+12\n")
    scenarios.write_file("barred.csv", "club,ruling\nCedar,barred\n")
    expect message_for("Cedar", "--rulings awarded.csv")
      == CommandResult { stdout: "Cedar: certain to go up, with 3 matches left.\n" }
    expect message_for("Dale")
      == CommandResult { stdout: "Dale: out of the race, with 4 matches left.\n" }
    expect message_for("Cedar", "--rulings barred.csv")
      == CommandResult { stdout: "Cedar: barred from going up.\n" }

    // The report flags this club's likely place, which the message doesn't show.
    expect odds("league.csv --club birch")
      == CommandResult { stdout: "Birch: out of the race, with 1 match left.\n" }
  })
}

test "a club that's up only because fixtures are missing can see that they are" with scenarios {
  // These are the sample's results, and its fixtures of 2027-01-09.
  input = sample.lines()[..201].join("\n")
  with_tool(() => {
    expect run_command("- --promoted 3 --seasons 1000 --club Larkfield", input: input)
      == CommandResult { stdout: "Larkfield: certain to go up, with 1 match left.\n" }
  })
}

test "a long shot isn't told 0%, nor a near certainty 100%, and both are flagged" with scenarios {
  // Ash have finished, and Birch would have to win by 90 goals to pass them.
  input = match_header + "Ash,Cedar,90,0\nBirch,Cedar,,\n"
  with_tool(() => {
    expect odds("- --club Ash", input).stdout == "Ash: >99% to go up. ! few results, few seasons\n"
    expect odds("- --club Birch", input).stdout
      == "Birch: <1% to go up. ! few results, few seasons\n"
        + "Next: home to Cedar. <1% with a win, <1% with a draw, - with a loss."
        + " ! few results, few seasons\n"
  })
}

test "a match that decides it all isn't told as 100% or 0%" with scenarios {
  expected = """
    Cedar: 38% to go up. ! few results
    Next: away to Ash (15 May). >99% with a win, <1% with a draw, <1% with a loss. ! few results, few seasons

    """

  with_tool(() => {
    expect_from_both("league.csv --promoted 1 --seasons 1000 --club Cedar", "", expected)
  })
}

test "a message can take its rulings from standard input" with scenarios {
  expected = """
    Birch: <1% to go up. ! few results, few seasons
    Next: home to Cedar (8 May). <1% with a win, <1% with a draw, - with a loss. ! few results, few seasons

    """

  with_tool(() => {
    scenarios.write_file(
      "rout.csv",
      "date,{match_header}1 May,Ash,Cedar,90,0\n8 May,Birch,Cedar,,\n",
    )
    expect odds("rout.csv --rulings - --club birch", "club,ruling\nCedar,-1\n")
      == CommandResult { stdout: expected }
  })
}

test "--club needs a club's name, and can't go with --counts" with scenarios {
  with_tool(() => {
    name = each("Fir", "FirHill", "")
    expect message_for(name)
      == refusal(1, "the club \"{name}\" isn't in any match; check its spelling")

    answer = message_for("Fir Hill", "--counts")
    expect answer.exit_code == 2 and answer.stdout == ""
    expect answer.stderr.contains("--club and --counts can't be used together")
  })
}
