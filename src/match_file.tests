import random
import ./helpers { clubs_named, invisibles, match_header, some_of, spaces }
import ./sheet { StrayQuote }
import ./rulings

test "a row with a score is a result, and one without is still to play" {
  expect parse(match_header + "Ash,Birch,2,1\nCedar,Ash,,\nCedar,Ash,,\n") == League {
    clubs: clubs_named(["Ash", "Birch", "Cedar"]),
    played: [Result { home: 0, away: 1, home_goals: 2, away_goals: 1 }],
    remaining: [Fixture { home: 2, away: 0 }, Fixture { home: 2, away: 0 }],
  }
}

test "a spreadsheet's file is read, whatever its columns' order" {
  text = "\u{feff}Date, Home ,Home_Goals,Away_Goals,Away,Pitch\r\n"
    + "1 May,\"Ash, The\", 0 ,99,Élan,north\r\n"
    + ",,,,,\r\n"
    + "8 May, élan , , ,\"ASH, THE\",south\r\n"

  expect parse(text) == League {
    clubs: clubs_named(["Ash, The", "Élan"]),
    played: [Result { home: 0, away: 1, home_goals: 0, away_goals: 99 }],
    remaining: [Fixture { home: 1, away: 0, date: "8 May" }],
  }
}

test "W beside L is a walkover, either way round and in either case" {
  (won, lost) = (each("W", "w", " W "), each("L", "l"))
  season =
    parse("{match_header}Ash,Birch,{won},{lost}\nAsh,Cedar,{lost},{won}\n", walkover_goals: 3)
  expect season.walkovers
    == [Walkover { winner: 0, loser: 1, goals: 3 }, Walkover { winner: 2, loser: 0, goals: 3 }]
  expect season.played.is_empty() and season.remaining.is_empty()
}

test "a walkover can't repeat a match, or be repeated" {
  other = each("W,L", "L,W", "1,0", ",")
  (first, second) = each(("W,L", other), (other, "W,L"))
  expect parse(
    "date,{match_header}1 May,Ash,Birch,{first}\n1 May,Ash,Birch,{second}\n"
  ) fails BadRow { line: 3, problem: :also_on_line(2) }
}

table Mistake | row: Str          | problem: Problem {
  no_home     | " ,Birch,1,0"     | :blank_name
  no_away     | "Ash,,,"          | :blank_name
  same_club   | "Ash,ash,1,0"     | :plays_itself
  home_only   | "Ash,Birch,1,"    | :half_a_score
  away_only   | "Ash,Birch,,1"    | :half_a_score
  negative    | "Ash,Birch,-1,0"  | :bad_score
  above_cap   | "Ash,Birch,0,100" | :bad_score
  postponed   | "Ash,Birch,P,P"   | :bad_score
  both_won    | "Ash,Birch,W,w"   | :bad_score
  both_lost   | "Ash,Birch,L,L"   | :bad_score
  won_to_nil  | "Ash,Birch,W,0"   | :bad_score
  lost_to_3   | "Ash,Birch,3,L"   | :bad_score
  only_won    | "Ash,Birch,W,"    | :half_a_score
  only_lost   | "Ash,Birch,,L"    | :half_a_score
}

test "a bad row is refused, with its line" {
  mistake = each(Mistake.all)
  expect parse("{match_header}Ash,Birch,1,1\n{mistake.row}\n") fails BadRow {
    line: 3,
    problem: mistake.problem,
  }
}

test "ditto marks don't hide the result between them" {
  text = "date,{match_header}1 May,Ash,Birch,1,0\n\",Cedar,Damson,5,0\n\",Elm,Fir,1,0\n"
  expect parse(text) fails StrayQuote { line: 3 }
}

test "a stray quote in the header doesn't hide the first result" {
  text = "\"note,{match_header}\",Ash,Birch,1,0\n,Elm,Fir,1,0\n"
  expect parse(text) fails StrayQuote { line: 1 }
}

expect max_matches == 21_691_754

test "results and remaining matches both count toward the limit, and blank rows don't" {
  full = match_header + "Ash,Birch,1,1\n,,,\nBirch,Ash,,\nAsh,Birch,,\n"
  expect parse(full, limit: 3) == parse(full)
  expect parse(full + each("Ash,Birch,,", "Ash,Birch,0,0"), limit: 3) fails BadRow {
    line: 6,
    problem: :too_many,
  }
}

test "walkovers count toward the limit" {
  text = match_header + "Ash,Birch,W,L\n".repeat(3)
  expect parse(text, limit: 3).walkovers.size == 3
  expect parse(text, limit: 2) fails BadRow { line: 4, problem: :too_many }
}

test "a file without scores' columns isn't taken for a list of fixtures" {
  expect parse("home,away,score\nAsh,Birch,1-0\n") fails csv.RecordError { .. }
}

test "a missing column is named, with the first few that aren't used" {
  (headings, column, hint) = each(
    ("date,home,away", "home_goals", ""),
    ("Hom,away,pitch", "home", "no field matches 'hom' or 'pitch'"),
    ("home,a,,b,c", "away", "no field matches 'a' or '' or 'b' or some more"),
    ("\u{1b}" + "é".repeat(40), "home", "no field matches '\\u\{1b}{"é".repeat(39)}'"),
  )

  expect parse("{headings}\n\n1{",1".repeat(headings.count(","))}\n") fails csv.RecordError {
    column,
    line: 3,
    hint,
    ..,
  }
}

test "a row needs a cell for each column, and no more" {
  row = each("Ash,Birch,1", "Ash,Birch,1,0,", "Ash,Birch,1,0,1,6\"", " ")
  expect parse("{match_header}{row}\n") fails csv.ParseError { line: 2, kind: :wrong_cell_count }
}

test "a byte-order mark is dropped before the header, but not from a row" {
  text = each("", "\n") + "\u{feff}\"date\",{match_header}\u{feff}1 May,Ash,Birch,,\n"
  expect parse(text).remaining[0].date == "\u{feff}1 May"
}

type Team = ash | birch | cedar | damson

test "every result and fixture is read as it was written" (
  rows: List<(Team, Team, (Goals, Goals)?)>,
) {
  matches = rows.filter(row => row.0 != row.1)
  var text: Text = match_header
  for (home, away, score) in matches {
    cells = if score is some((scored, conceded)) { "{scored},{conceded}" } else { "," }
    text.add("{home.name},{away.name},{cells}\n")
  }

  season = parse(text)
  var played = 0, remaining = 0
  for (home, away, score) in matches {
    (home_number, away_number) = (number_in(season, home), number_in(season, away))
    if score is some((home_goals, away_goals)) {
      expect season.played[played]
        == Result { home: home_number, away: away_number, home_goals, away_goals }
      played += 1
    } else {
      expect season.remaining[remaining] == Fixture { home: home_number, away: away_number }
      remaining += 1
    }
  }

  expect season.played.size == played and season.remaining.size == remaining
}

// What someone might type in a column that's only a label.
table Label | cell: Str         | is_stray: Bool {
  empty     | ""                | false
  quoted    | "\"wet, windy\""  | false
  wrapped   | "\"Sat,\n1 May\"" | true
  ditto     | "\""              | true
  unclosed  | "\"late"          | true
  inches    | "6\""             | true
}

test "whatever the quotes, every match counts or the file is refused" {
  ending = each("\n", "\r\n\r\n")
  for choice in 0..Label.all.size.pow(6) {
    labels = List.filled_by(6, at => Label.all[choice / Label.all.size.pow(at) % Label.all.size])
    var text = "date,home,away,pitch,home_goals,away_goals,note"
    for (row, clubs) in [(labels[..3], "Ash,Birch"), (labels[3..], "Birch,Ash")] {
      text.add("{ending}{row[0].cell},{clubs},{row[1].cell},1,0,{row[2].cell}")
    }

    season = parse(text) catch _ {
      expect labels.any(label => label.is_stray)
      continue
    }

    expect season.played.size == 2
  }
}

test "however short its rows, every line is a match or the file is refused" (
  rows: List<(Label, u8)>,
) {
  var text = "date,{match_header}"
  for (date, dropped) in rows.first_items(3) {
    cells = [date.cell, "Ash", "Birch", "", ""]
    text.add(cells[..5 - dropped % 3].join(",") + each("\n", "\r"))
  }

  season = parse(text) catch _ { return }
  expect season.remaining.size == text.count("\n") + text.count("\r") - 1
}

test "a line break inside quotes is refused at its row, in any column, with any commas" {
  for (above, line) in [("", 1), ("\r\n", 2), ("date,{match_header}\n1,Ash,Birch,1,0\n", 4)] {
    for row in helpers.rows_with_a_line_break() {
      expect parse("{above}{row}\n2,Ash,Birch,1,0\n") fails StrayQuote { line }
    }
  }
}

test "a mistake ahead of a line break, or a quote with no row to take in, is named as it is" {
  expect parse("{match_header}Ash,Ash,,\n\"Ash\n\",Birch,,\n") fails BadRow {
    line: 2,
    problem: :plays_itself,
  }

  (row, kind) = each(
    ("6\",Birch,,\nAsh,Birch,,\n", csv.ErrorKind.bare_quote),
    ("6\",\"Birch,,\nAsh,Birch,,\n", csv.ErrorKind.bare_quote),
    ("\u{feff}\"Ash,\",Birch,,\nAsh,Birch,,\n", csv.ErrorKind.unclosed_quote),
    ("Ash,Birch,,\rAsh,Birch,,\n", csv.ErrorKind.bare_cr),
    ("\"Ash,Birch,,\n", csv.ErrorKind.unclosed_quote),
  )

  expect parse(match_header + row) fails csv.ParseError { line: 2, kind }
}

test "a line can be any length" {
  expect parse("note,{match_header}{"a".repeat(2_000_000)},Ash,Birch,1,0\n").played.size == 1
}

fn number_in(season: League, club: Team) -> Size {
  season.clubs.find_where(listed => listed.name == club.name) else panic("it has a match")
}

// Returns a heading that looks the same, with white space around it and invisible characters in it.
fn disguised(heading: Str, edit rng: random.Rng) -> Text {
  var text = some_of(spaces[..] + invisibles, rng.below(3), edit rng)
  for c in heading.chars {
    text.add("{c}" + some_of(invisibles, rng.below(2), edit rng))
  }

  text + some_of(spaces[..] + invisibles, rng.below(3), edit rng)
}

test "what can't be seen in either file's headings changes nothing" (seed: u32) {
  var rng = random.new(seed)
  headings = ["Date", "home", "away", "home_goals", "away_goals", "match date", "", ""]
  row = "\n1 May,Ash,Birch,,,2 May,,\n"
  season = parse(headings.map(name => disguised(name, edit rng)).join(",") + row)
  expect season == parse(headings.join(",") + row)
  expect season.remaining[0].date == "1 May"

  var clubs = copy season.clubs
  text = "{disguised("Club", edit rng)},{disguised("ruling", edit rng)}\nAsh,-3\n"
  rulings.apply(text, edit clubs)
  expect clubs[0].adjustment == -3

  twice = each("date", "home", "note")
  expect parse("date,note,{disguised(twice, edit rng)},{match_header}") fails csv.ParseError {
    line: 1,
    kind: :duplicate_column,
  }
}

test "only what's invisible or white space makes no difference at the end of a heading" {
  for code in 0..=0x10ffff {
    c = Char.of(u32(code)) else continue
    is_unseen = unicode.is_default_ignorable(c) or c.is_space()
    if (code > 0x3000 and not is_unseen) or c is '\n' | '\r' | '"' { continue }

    // The other two columns have no names, unless this character shows.
    others = if is_unseen { "{c},{c}" } else { "," }
    season = parse("\"date{c}\",{others},{match_header}1 May,,,Ash,Birch,,\n")
    expect season.remaining[0].date == if is_unseen { "1 May" } else { "" }
  }
}

test "a date has no white space at either end" (seed: u32) {
  var rng = random.new(seed)
  date = each("", "1\u{a0} May")
  cell = some_of(spaces, rng.below(3), edit rng) + date + some_of(spaces, rng.below(3), edit rng)
  expect parse("date,{match_header}{cell},Ash,Birch,,\n").remaining[0].date == date
}
