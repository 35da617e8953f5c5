// The short message for one club's group chat.
part of report

// A club would take 0% for out and 100% for certain, so this never says either.
fn whole_percent(share: Int, whole: Int) -> Text {
  require 0 <= share <= whole, whole > 0

  match share.mul_div(100, whole, :half_up) else never {
    0 => "<1%"
    100 => ">99%"
    rounded => "{rounded}%"
  }
}

fn with_flag(sentence: Str, doubts: [Doubt]) -> Text {
  if doubts.is_empty() { sentence } else { "{sentence} {flag_text(doubts)}" }
}

// Returns what follows the club's name.
fn Report.outlook(self, club: Size) -> Text {
  match @fates[club] {
    :up => "certain to go up."
    :out => "out of the race."
    :barred => "barred from going up."
    :open => with_flag(
      "{whole_percent(@counts.clubs[club].promotions, @plan.seasons)} to go up.",
      @doubts_about_chance(club),
    )
  }
}

pub fn Report.message(self, club: Size) -> Text {
  // As a table's cells, names lose their control characters just as they do in the report.
  unicode.format_table([["{@season.clubs[club].name}: {@outlook(club)}"]], [:left])
}
