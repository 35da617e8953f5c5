import random
import ./helpers { clubs_named, match_header, some_of, spaces }

test "a row with a score is a result, and one without is still to play" {
  expect parse(match_header + "Ash,Birch,2,1\nCedar,Ash,,\nCedar,Ash,,\n") == League {
    clubs: clubs_named(["Ash", "Birch", "Cedar"]),
    played: [Result { home: 0, away: 1, home_goals: 2, away_goals: 1 }],
    remaining: [Fixture { home: 2, away: 0 }, Fixture { home: 2, away: 0 }],
  }
}

test "a spreadsheet's file is read, whatever its columns' order" {
  text = "\u{feff}Date, Home ,Home_Goals,Away_Goals,Away,Pitch\r\n"
    + "1 May,\"Ash, The\", 0 ,99,Élan,north\r\n"
    + ",,,,,\r\n"
    + "8 May, élan , , ,\"ASH, THE\",south\r\n"

  expect parse(text) == League {
    clubs: clubs_named(["Ash, The", "Élan"]),
    played: [Result { home: 0, away: 1, home_goals: 0, away_goals: 99 }],
    remaining: [Fixture { home: 1, away: 0, date: "8 May" }],
  }
}

table Mistake | row: Str          | problem: Problem {
  no_home     | " ,Birch,1,0"     | :blank_name
  no_away     | "Ash,,,"          | :blank_name
  same_club   | "Ash,ash,1,0"     | :plays_itself
  home_only   | "Ash,Birch,1,"    | :half_a_score
  away_only   | "Ash,Birch,,1"    | :half_a_score
  negative    | "Ash,Birch,-1,0"  | :bad_score
  above_cap   | "Ash,Birch,0,100" | :bad_score
  postponed   | "Ash,Birch,P,P"   | :bad_score
  both_won    | "Ash,Birch,W,w"   | :bad_score
  both_lost   | "Ash,Birch,L,L"   | :bad_score
  won_to_nil  | "Ash,Birch,W,0"   | :bad_score
  lost_to_3   | "Ash,Birch,3,L"   | :bad_score
  only_won    | "Ash,Birch,W,"    | :half_a_score
  only_lost   | "Ash,Birch,,L"    | :half_a_score
}

test "a bad row is refused, with its line" {
  mistake = each(Mistake.all)
  expect parse("{match_header}Ash,Birch,1,1\n{mistake.row}\n") fails BadRow {
    line: 3,
    problem: mistake.problem,
  }
}

expect max_matches == 21_691_754

test "results and remaining matches both count toward the limit, and blank rows don't" {
  full = match_header + "Ash,Birch,1,1\n,,,\nBirch,Ash,,\nAsh,Birch,,\n"
  expect parse(full, limit: 3) == parse(full)
  expect parse(full + each("Ash,Birch,,", "Ash,Birch,0,0"), limit: 3) fails BadRow {
    line: 6,
    problem: :too_many,
  }
}

test "walkovers count toward the limit" {
  text = match_header + "Ash,Birch,W,L\n".repeat(3)
  expect parse(text, limit: 3).walkovers.size == 3
  expect parse(text, limit: 2) fails BadRow { line: 4, problem: :too_many }
}

test "a file without scores' columns isn't taken for a list of fixtures" {
  expect parse("home,away,score\nAsh,Birch,1-0\n") fails csv.RecordError { .. }
}

test "a missing column is named, with the first few that aren't used" {
  (headings, column, hint) = each(
    ("date,home,away", "home_goals", ""),
    ("Hom,away,pitch", "home", "no field matches 'hom' or 'pitch'"),
    ("home,a,,b,c", "away", "no field matches 'a' or '' or 'b' or some more"),
    ("\u{1b}" + "é".repeat(40), "home", "no field matches '\\u\{1b}{"é".repeat(39)}'"),
  )

  expect parse("{headings}\n\n1{",1".repeat(headings.count(","))}\n") fails csv.RecordError {
    column,
    line: 3,
    hint,
    ..,
  }
}

type Team = ash | birch | cedar | damson

fn number_in(season: League, club: Team) -> Size {
  season.clubs.find_where(listed => listed.name == club.name) else panic("it has a match")
}

test "every result and fixture is read as it was written" (
  rows: List<(Team, Team, (Goals, Goals)?)>,
) {
  matches = rows.filter(row => row.0 != row.1)
  var text: Text = match_header
  for (home, away, score) in matches {
    cells = if score is some((scored, conceded)) { "{scored},{conceded}" } else { "," }
    text.add("{home.name},{away.name},{cells}\n")
  }

  season = parse(text)
  var played = 0, remaining = 0
  for (home, away, score) in matches {
    (home_number, away_number) = (number_in(season, home), number_in(season, away))
    if score is some((home_goals, away_goals)) {
      expect season.played[played]
        == Result { home: home_number, away: away_number, home_goals, away_goals }
      played += 1
    } else {
      expect season.remaining[remaining] == Fixture { home: home_number, away: away_number }
      remaining += 1
    }
  }

  expect season.played.size == played and season.remaining.size == remaining
}

test "a date has no white space at either end" (seed: u32) {
  var rng = random.new(seed)
  date = each("", "1\u{a0} May")
  cell = some_of(spaces, rng.below(3), edit rng) + date + some_of(spaces, rng.below(3), edit rng)
  expect parse("date,{match_header}{cell},Ash,Birch,,\n").remaining[0].date == date
}
