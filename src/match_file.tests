import random
import ./helpers { clubs_named }
import ./league { Club }
import ./sheet { StrayQuote }
import ./rulings

const header = "home,away,home_goals,away_goals\n"

test "a row with a score is a result, and one without is still to play" {
  expect parse(header + "Ash,Birch,2,1\nCedar,Ash,,\nCedar,Ash,,\n") == League {
    clubs: clubs_named(["Ash", "Birch", "Cedar"]),
    played: [Result { home: 0, away: 1, home_goals: 2, away_goals: 1 }],
    remaining: [Fixture { home: 2, away: 0 }, Fixture { home: 2, away: 0 }],
  }
}

test "a spreadsheet's file is read, whatever its columns' order" {
  text = "\u{feff}Date, Home ,Home_Goals,Away_Goals,Away,Pitch\r\n"
    + "1 May,\"Ash, The\", 0 ,99,Élan,north\r\n"
    + ",,,,,\r\n"
    + "8 May, élan , , ,\"ASH, THE\",south\r\n"

  expect parse(text) == League {
    clubs: clubs_named(["Ash, The", "Élan"]),
    played: [Result { home: 0, away: 1, home_goals: 0, away_goals: 99 }],
    remaining: [Fixture { home: 1, away: 0, date: "8 May" }],
  }
}

test "W beside L is a walkover, either way round and in either case" {
  (won, lost) = (each("W", "w", " W "), each("L", "l"))
  season = parse("{header}Ash,Birch,{won},{lost}\nAsh,Cedar,{lost},{won}\n", walkover_goals: 3)
  expect season.walkovers
    == [Walkover { winner: 0, loser: 1, goals: 3 }, Walkover { winner: 2, loser: 0, goals: 3 }]
  expect season.played.is_empty() and season.remaining.is_empty()
}

test "a walkover can't repeat a match, or be repeated" {
  other = each("W,L", "L,W", "1,0", ",")
  (first, second) = each(("W,L", other), (other, "W,L"))
  expect parse("date,{header}1 May,Ash,Birch,{first}\n1 May,Ash,Birch,{second}\n") fails BadRow {
    line: 3,
    problem: :also_on_line(2),
  }
}

table Mistake | row: Str          | problem: Problem {
  no_home     | " ,Birch,1,0"     | :blank_name
  no_away     | "Ash,,,"          | :blank_name
  same_club   | "Ash,ash,1,0"     | :plays_itself
  home_only   | "Ash,Birch,1,"    | :half_a_score
  away_only   | "Ash,Birch,,1"    | :half_a_score
  negative    | "Ash,Birch,-1,0"  | :bad_score
  above_cap   | "Ash,Birch,0,100" | :bad_score
  postponed   | "Ash,Birch,P,P"   | :bad_score
  both_won    | "Ash,Birch,W,w"   | :bad_score
  both_lost   | "Ash,Birch,L,L"   | :bad_score
  won_to_nil  | "Ash,Birch,W,0"   | :bad_score
  lost_to_3   | "Ash,Birch,3,L"   | :bad_score
  only_won    | "Ash,Birch,W,"    | :half_a_score
  only_lost   | "Ash,Birch,,L"    | :half_a_score
}

test "a bad row is refused, with its line" {
  mistake = each(Mistake.all)
  expect parse("{header}Ash,Birch,1,1\n{mistake.row}\n") fails BadRow {
    line: 3,
    problem: mistake.problem,
  }
}

test "ditto marks don't hide the result between them" {
  text = "date,{header}1 May,Ash,Birch,1,0\n\",Cedar,Damson,5,0\n\",Elm,Fir,1,0\n"
  expect parse(text) fails StrayQuote { line: 3 }
}

test "a stray quote in the header doesn't hide the first result" {
  text = "\"note,{header}\",Ash,Birch,1,0\n,Elm,Fir,1,0\n"
  expect parse(text) fails StrayQuote { line: 1 }
}

expect max_matches == 21_691_754

test "results and remaining matches both count toward the limit, and blank rows don't" {
  full = header + "Ash,Birch,1,1\n,,,\nBirch,Ash,,\nAsh,Birch,,\n"
  expect parse(full, limit: 3) == parse(full)
  expect parse(full + each("Ash,Birch,,", "Ash,Birch,0,0"), limit: 3) fails BadRow {
    line: 6,
    problem: :too_many,
  }
}

test "walkovers count toward the limit" {
  text = header + "Ash,Birch,W,L\n".repeat(3)
  expect parse(text, limit: 3).walkovers.size == 3
  expect parse(text, limit: 2) fails BadRow { line: 4, problem: :too_many }
}

test "a file without scores' columns isn't taken for a list of fixtures" {
  expect parse("home,away,score\nAsh,Birch,1-0\n") fails csv.RecordError { .. }
}

test "a missing column is named, with the first few that aren't used" {
  (headings, column, hint) = each(
    ("date,home,away", "home_goals", ""),
    ("Hom,away,pitch", "home", "no field matches 'hom' or 'pitch'"),
    ("home,a,,b,c", "away", "no field matches 'a' or '' or 'b' or some more"),
    ("\u{1b}" + "é".repeat(40), "home", "no field matches '\\u\{1b}{"é".repeat(39)}'"),
  )

  expect parse("{headings}\n\n1{",1".repeat(headings.count(","))}\n") fails csv.RecordError {
    column,
    line: 3,
    hint,
    ..,
  }
}

test "a row needs a cell for each column, and no more" {
  row = each("Ash,Birch,1", "Ash,Birch,1,0,", "Ash,Birch,1,0,1,6\"", " ")
  expect parse("{header}{row}\n") fails csv.ParseError { line: 2, kind: :wrong_cell_count }
}

test "a byte-order mark is dropped before the header, but not from a row" {
  text = each("", "\n") + "\u{feff}\"date\",{header}\u{feff}1 May,Ash,Birch,,\n"
  expect parse(text).remaining[0].date == "\u{feff}1 May"
}

type Team = ash | birch | cedar | damson

test "every result and fixture is read as it was written" (
  rows: List<(Team, Team, (Goals, Goals)?)>,
) {
  matches = rows.filter(row => row.0 != row.1)
  var text: Text = header
  for (home, away, score) in matches {
    cells = if score is some((scored, conceded)) { "{scored},{conceded}" } else { "," }
    text.add("{home.name},{away.name},{cells}\n")
  }

  season = parse(text)
  var played = 0, remaining = 0
  for (home, away, score) in matches {
    (home_number, away_number) = (number_in(season, home), number_in(season, away))
    if score is some((home_goals, away_goals)) {
      expect season.played[played]
        == Result { home: home_number, away: away_number, home_goals, away_goals }
      played += 1
    } else {
      expect season.remaining[remaining] == Fixture { home: home_number, away: away_number }
      remaining += 1
    }
  }

  expect season.played.size == played and season.remaining.size == remaining
}

// What someone might type in a column that's only a label.
table Label | cell: Str         | is_stray: Bool {
  empty     | ""                | false
  quoted    | "\"wet, windy\""  | false
  wrapped   | "\"Sat,\n1 May\"" | true
  ditto     | "\""              | true
  unclosed  | "\"late"          | true
  inches    | "6\""             | true
}

test "whatever the quotes, every match counts or the file is refused" {
  ending = each("\n", "\r\n\r\n")
  for choice in 0..Label.all.size.pow(6) {
    labels = List.filled_by(6, at => Label.all[choice / Label.all.size.pow(at) % Label.all.size])
    var text = "date,home,away,pitch,home_goals,away_goals,note"
    for (row, clubs) in [(labels[..3], "Ash,Birch"), (labels[3..], "Birch,Ash")] {
      text.add("{ending}{row[0].cell},{clubs},{row[1].cell},1,0,{row[2].cell}")
    }

    season = parse(text) catch _ {
      expect labels.any(label => label.is_stray)
      continue
    }

    expect season.played.size == 2
  }
}

test "however short its rows, every line is a match or the file is refused" (
  rows: List<(Label, u8)>,
) {
  var text = "date,{header}"
  for (date, dropped) in rows.first_items(3) {
    cells = [date.cell, "Ash", "Birch", "", ""]
    text.add(cells[..5 - dropped % 3].join(",") + each("\n", "\r"))
  }

  season = parse(text) catch _ { return }
  expect season.remaining.size == text.count("\n") + text.count("\r") - 1
}

test "a line break inside quotes is refused at its row, in any column, with any commas" {
  for (above, line) in [("", 1), ("\r\n", 2), ("date,{header}\n1,Ash,Birch,1,0\n", 4)] {
    for row in helpers.rows_with_a_line_break() {
      expect parse("{above}{row}\n2,Ash,Birch,1,0\n") fails StrayQuote { line }
    }
  }
}

test "a mistake ahead of a line break, or a quote with no row to take in, is named as it is" {
  expect parse("{header}Ash,Ash,,\n\"Ash\n\",Birch,,\n") fails BadRow {
    line: 2,
    problem: :plays_itself,
  }

  (row, kind) = each(
    ("6\",Birch,,\nAsh,Birch,,\n", csv.ErrorKind.bare_quote),
    ("6\",\"Birch,,\nAsh,Birch,,\n", csv.ErrorKind.bare_quote),
    ("\u{feff}\"Ash,\",Birch,,\nAsh,Birch,,\n", csv.ErrorKind.unclosed_quote),
    ("Ash,Birch,,\rAsh,Birch,,\n", csv.ErrorKind.bare_cr),
    ("\"Ash,Birch,,\n", csv.ErrorKind.unclosed_quote),
  )

  expect parse(header + row) fails csv.ParseError { line: 2, kind }
}

test "a line can be any length" {
  expect parse("note,{header}{"a".repeat(2_000_000)},Ash,Birch,1,0\n").played.size == 1
}

fn number_in(season: League, club: Team) -> Size {
  season.clubs.find_where(listed => listed.name == club.name) else panic("it has a match")
}

const invisibles = ["\u{ad}", "\u{34f}", "\u{200b}", "\u{200e}", "\u{feff}", "\u{e0001}"]
const spaces = [" ", "\t", "\u{b}", "\u{85}", "\u{a0}", "\u{2003}", "\u{202f}", "\u{3000}"]
const apostrophes = ["'", "‘", "’"]
const forms_of_i = ["i", "I", "ı", "İ", "I\u{307}", "i\u{307}", "I\u{200b}\u{307}"]

fn some_of(choices: [Str], count: Int, edit rng: random.Rng) -> Text {
  var text = ""
  for _ in 0..count { text.add(choices[rng.below(choices.size)]) }
  text
}

// Returns another spelling of the same name, which may differ in every allowed way at once.
fn respelled(name: Str, edit rng: random.Rng) -> Text {
  var text = some_of(spaces[..] + invisibles, rng.below(4), edit rng)
  for c in (if rng.chance(0.5) { unicode.nfd(name) } else { unicode.nfc(name) }).chars {
    match c {
      ' ' => for _ in 0..rng.between(1, 3) {
        text.add(some_of(invisibles, rng.below(2), edit rng) + some_of(spaces, 1, edit rng))
      }
      '\'' => text.add(some_of(apostrophes, 1, edit rng))
      'i' => text.add(some_of(forms_of_i, 1, edit rng))
      else => text.push_char(if rng.chance(0.5) { unicode.upper_char(c) } else { c })
    }

    text.add(some_of(invisibles, rng.below(2), edit rng))
  }

  text + some_of(spaces[..] + invisibles, rng.below(4), edit rng)
}

// These are all different clubs, however alike.
table Namesake | spelling: Str {
  two_words    | "Ash Vale"
  one_word     | "AshVale"
  hyphenated   | "Ash-Vale"
  accented     | "Ash Valé"
  possessive   | "Ash Vale's"
  plural       | "Ash Vales"
  with_i       | "Izmir Vale"
  acute_i      | "Izmír Vale"
  dot_below    | "Izmịr Vale"
  dotted_z     | "Iżmir Vale"
}

test "however its rows are spelled, a league is the same, with each club's first spelling" (
  rows: List<(Namesake, Namesake, Bool)>,
  seed: u32,
) {
  var rng = random.new(seed), first_spellings = Map<Namesake, Text>()
  var tidy: Text = header, untidy: Text = header
  for (home, away, is_played) in rows.filter(row => row.0 != row.1) {
    for club in [home, away] {
      typed = respelled(club.spelling, edit rng)
      _ = first_spellings.get_or_insert(club, unicode.trim(typed))
      tidy.add("{club.spelling},")
      untidy.add("{typed},")
    }

    score = if is_played { "1,0\n" } else { ",\n" }
    tidy.add(score)
    untidy.add(score)
  }

  expect parse(untidy)
    == League { ..parse(tidy), clubs: first_spellings.values().map(name => Club { name }) }
}

test "no spelling lets a club play itself, or have no name" (club: Namesake, seed: u32) {
  var rng = random.new(seed)
  (name, blank) = (respelled(club.spelling, edit rng), respelled("", edit rng))
  expect parse("{header}{name},{respelled(club.spelling, edit rng)},1,0\n") fails BadRow {
    line: 2,
    problem: :plays_itself,
  }

  expect parse(header + each("{name},{blank},,\n", "{blank},{name},,\n")) fails BadRow {
    line: 2,
    problem: :blank_name,
  }
}

test "only what's invisible, a space or an apostrophe makes no difference inside a name" {
  // This tries every character as far as the last white space, and every invisible one after it.
  for code in 0..=0x10ffff {
    c = Char.of(u32(code)) else continue
    is_invisible = unicode.is_default_ignorable(c)
    if code > 0x3000 and not is_invisible { continue }

    cell = "Ash{c}Vale".replace("\"", "\"\"")
    text = "{header}AshVale,Ash Vale,,\nAsh'Vale,Birch,,\n\"{cell}\",Birch,1,0\n"
    if c is '\n' | '\r' {
      expect parse(text) fails StrayQuote { line: 4 }
      continue
    }

    expect parse(text).played[0].home
      == if is_invisible {
        0
      } else if c.is_space() {
        1
      } else if apostrophes.has("{c}") {
        2
      } else {
        4
      }
  }
}

test "every letter is the same in each of its cases, as one character or several" {
  for code in 0..=0x10ffff {
    c = Char.of(u32(code)) else continue
    others = [unicode.upper_char(c), unicode.lower_char(c), unicode.title_char(c)]
    if others.all(other => other == c) { continue }

    name = "A{c}z"
    roster = Roster.of(parse("{header}{name},Birch,,\n").clubs)
    for other in others.map(other => "A{other}z") + [unicode.upper(name), unicode.lower(name)] {
      expect roster.find(other) == 0 and roster.find(unicode.nfd(other)) == 0
    }
  }
}

expect parse("{header}Kır,Kir,1,0\n") fails BadRow { line: 2, problem: :plays_itself }

// Returns a heading that looks the same, with white space around it and invisible characters in it.
fn disguised(heading: Str, edit rng: random.Rng) -> Text {
  var text = some_of(spaces[..] + invisibles, rng.below(3), edit rng)
  for c in heading.chars {
    text.add("{c}" + some_of(invisibles, rng.below(2), edit rng))
  }

  text + some_of(spaces[..] + invisibles, rng.below(3), edit rng)
}

test "what can't be seen in either file's headings changes nothing" (seed: u32) {
  var rng = random.new(seed)
  headings = ["Date", "home", "away", "home_goals", "away_goals", "match date", "", ""]
  row = "\n1 May,Ash,Birch,,,2 May,,\n"
  season = parse(headings.map(name => disguised(name, edit rng)).join(",") + row)
  expect season == parse(headings.join(",") + row)
  expect season.remaining[0].date == "1 May"

  var clubs = copy season.clubs
  text = "{disguised("Club", edit rng)},{disguised("ruling", edit rng)}\nAsh,-3\n"
  rulings.apply(text, edit clubs)
  expect clubs[0].adjustment == -3

  twice = each("date", "home", "note")
  expect parse("date,note,{disguised(twice, edit rng)},{header}") fails csv.ParseError {
    line: 1,
    kind: :duplicate_column,
  }
}

test "only what's invisible or white space makes no difference at the end of a heading" {
  for code in 0..=0x10ffff {
    c = Char.of(u32(code)) else continue
    is_unseen = unicode.is_default_ignorable(c) or c.is_space()
    if (code > 0x3000 and not is_unseen) or c is '\n' | '\r' | '"' { continue }

    // The other two columns have no names, unless this character shows.
    others = if is_unseen { "{c},{c}" } else { "," }
    season = parse("\"date{c}\",{others},{header}1 May,,,Ash,Birch,,\n")
    expect season.remaining[0].date == if is_unseen { "1 May" } else { "" }
  }
}

test "a date has no white space at either end" (seed: u32) {
  var rng = random.new(seed)
  date = each("", "1\u{a0} May")
  cell = some_of(spaces, rng.below(3), edit rng) + date + some_of(spaces, rng.below(3), edit rng)
  expect parse("date,{header}{cell},Ash,Birch,,\n").remaining[0].date == date
}
