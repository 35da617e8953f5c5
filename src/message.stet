// The short message for one club's group chat.
part of report

// A club would take 0% for out and 100% for certain, so this never says either.
fn whole_percent(share: Int, whole: Int) -> Text {
  require 0 <= share <= whole, whole > 0

  match share.mul_div(100, whole, :half_up) else never {
    0 => "<1%"
    100 => ">99%"
    rounded => "{rounded}%"
  }
}

fn with_flag(sentence: Str, doubts: [Doubt]) -> Text {
  if doubts.is_empty() { sentence } else { "{sentence} {flag_text(doubts)}" }
}

// Returns what follows the club's name.
fn Report.outlook(self, club: Size) -> Text {
  match @fates[club] {
    :up => "certain to go up."
    :out => "out of the race."
    :barred => "barred from going up."
    :open => with_flag(
      "{whole_percent(@counts.clubs[club].promotions, @plan.seasons)} to go up.",
      @doubts_about_chance(club),
    )
  }
}

// Returns the position in `remaining` of the match that the club is told about, if there is one.
fn Report.next_match(self, club: Size) -> Size? {
  if @fates[club] is not :open { return none }
  @season.remaining.find_where(fixture => fixture.home == club or fixture.away == club)
}

fn Report.chance_with(self, club: Size, at: Size, outcome: Outcome) -> Text {
  seasons = @counts.outcomes[at][Int(outcome)]
  promotions = @counts.clubs[club].promotions_with[at][Int(outcome)]
  if seasons == 0 { "-" } else { whole_percent(promotions, seasons) }
}

fn Report.next_line(self, club: Size, at: Size) -> Text {
  fixture = @season.remaining[at]
  (venue, opponent, win, loss) = if fixture.home == club {
    ("home", fixture.away, Outcome.home_win, Outcome.away_win)
  } else {
    ("away", fixture.home, Outcome.away_win, Outcome.home_win)
  }

  date = unicode.trim(fixture.date)
  label = if date.is_empty() { "" } else { " ({date})" }
  sentences = "Next: {venue} to {@season.clubs[opponent].name}{label}. "
    + "{@chance_with(club, at, win)} with a win, "
    + "{@chance_with(club, at, :draw)} with a draw, "
    + "{@chance_with(club, at, loss)} with a loss."

  // Noise is a doubt about the match's swing, which isn't shown.
  with_flag(sentences, @doubts_about_match(club, at).filter(doubt => doubt is not :noise))
}

pub fn Report.message(self, club: Size) -> Text {
  var rows: List<List<Text>> = [["{@season.clubs[club].name}: {@outlook(club)}"]]
  if @next_match(club) is some(at) { rows.push([@next_line(club, at)]) }

  // In a table's cells, names and dates lose their control characters just as in the report.
  unicode.format_table(rows, [:left])
}
