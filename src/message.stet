// The short message for one club's group chat.
part of report

// A club would take 0% for out and 100% for certain, so this never says either.
fn whole_percent(share: Int, whole: Int) -> Text {
  require 0 <= share <= whole, whole > 0
  claim result != "0%" and result != "100%"

  // Otherwise it's the nearest whole percent, with halves going up.
  spec nearest = (200 * share + whole) / (2 * whole)
  claim result == if nearest == 0 { "<1%" } else if nearest == 100 { ">99%" } else { "{nearest}%" }

  match share.mul_div(100, whole, :half_up) else never {
    0 => "<1%"
    100 => ">99%"
    rounded => "{rounded}%"
  }
}

fn sentence_with_doubts(sentence: Str, doubts: [Doubt]) -> Text {
  if doubts.is_empty() { sentence } else { "{sentence} {flag_text(doubts)}" }
}

spec fn ends_with_matches_left(sentence: [u8], left: Int) -> Bool {
  if left == 0 { return sentence.ends_with(", with no matches left.") }
  if left == 1 { return sentence.ends_with(", with 1 match left.") }
  sentence.ends_with(", with " + decimal_with_commas(left) + " matches left.")
}

// Returns what follows the club's name.
fn outlook(forecast: Forecast, club: Size) -> Text {
  // These words are only shown for a fate that's sure.
  claim result.starts_with("certain to go up") == (forecast.fates[club] is :up)
  claim result.starts_with("out of the race") == (forecast.fates[club] is :out)
  claim (result == "barred from going up.") == forecast.season.clubs[club].is_barred

  // Up and out are only sure if no fixture is missing, so the club is given a way to check.
  claim if forecast.fates[club] is :up | :out {
    ends_with_matches_left(result, league.matches_of(forecast.season.remaining, club))
  }

  // A chance that rests on little has a flag.
  spec promotions = forecast.counts.clubs[club].promotions
  claim result.contains("!")
    == (forecast.fates[club] is :open
      and (is_due_few_results(forecast.season, club)
        or is_due_few_seasons(promotions, forecast.plan.seasons)))

  left = league.matches_left(forecast.season.clubs.size, forecast.season.remaining)[club]
  matches = if left == 0 { "no matches" } else { left.with_noun("match", "matches") }
  match forecast.fates[club] {
    :up => "certain to go up, with {matches} left."
    :out => "out of the race, with {matches} left."
    :barred => "barred from going up."
    :open => sentence_with_doubts(
      "{whole_percent(forecast.counts.clubs[club].promotions, forecast.plan.seasons)} to go up.",
      forecast.doubts_about_chance(club),
    )
  }
}

spec fn plays_in(game: Fixture, club: Int) -> Bool { game.home == club or game.away == club }

// Returns the position in `remaining` of the match that the club is told about, if there is one.
fn next_match(forecast: Forecast, club: Size) -> Size? {
  spec games = forecast.season.remaining
  claim (result is none)
    == (forecast.fates[club] is not :open or every game in games { not plays_in(game, club) })
  claim if result is some(at) {
    plays_in(games[at], club) and every game in games[..at] { not plays_in(game, club) }
  }

  if forecast.fates[club] is not :open { return none }
  forecast.season.remaining.find_where(fixture => fixture.home == club or fixture.away == club)
}

fn next_line(forecast: Forecast, club: Size, at: Size) -> Text {
  // Only chances that rest on enough go without a flag.
  spec promotions = forecast.counts.clubs[club].promotions_with[at].sum()
  claim if result.ends_with(".") {
    not is_due_few_results(forecast.season, club)
      and needs_no_guess(forecast.season, club)
      and not is_due_few_seasons(promotions, forecast.counts.outcomes[at].sum())
      and forecast.counts.outcomes[at].all(seasons => seasons >= 1000)
  }

  fixture = forecast.season.remaining[at]
  (venue, opponent, win, loss) = if fixture.home == club {
    ("home", fixture.away, Outcome.home_win, Outcome.away_win)
  } else {
    ("away", fixture.home, Outcome.away_win, Outcome.home_win)
  }

  sentences = "Next: {venue} to {forecast.season.clubs[opponent].name}{date_suffix(fixture)}. "
    + "{chance_with(forecast, club, at, win, whole_percent)} with a win, "
    + "{chance_with(forecast, club, at, :draw, whole_percent)} with a draw, "
    + "{chance_with(forecast, club, at, loss, whole_percent)} with a loss."

  // Noise is a doubt about the match's swing, which isn't shown.
  sentence_with_doubts(
    sentences,
    forecast.doubts_about_match(club, at).filter(doubt => doubt is not :noise),
  )
}

pub fn message(forecast: Forecast, club: Size) -> Text {
  var rows: List<List<Text>> = [["{forecast.season.clubs[club].name}: {outlook(forecast, club)}"]]
  if next_match(forecast, club) is some(at) { rows.push([next_line(forecast, club, at)]) }

  // In a table's cells, names and dates lose their control characters just as in the report.
  unicode.format_table(rows, [:left])
}
