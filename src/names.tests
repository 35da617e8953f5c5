import random
import server/scenarios { CommandResult }
import ./helpers { invisibles, match_header, some_of, spaces }
import ./league { League }
import ./main { odds, refusal, with_tool }
import ./match_file { BadRow, parse }
import ./sheet { StrayQuote }

const apostrophes = ["'", "‘", "’"]
const forms_of_i = ["i", "I", "ı", "İ", "I\u{307}", "i\u{307}", "I\u{200b}\u{307}"]

// Returns another spelling of the same name, which may differ in every allowed way at once.
fn respelled(name: Str, edit rng: random.Rng) -> Text {
  var text = some_of(spaces[..] + invisibles, rng.below(4), edit rng)
  for c in (if rng.chance(0.5) { unicode.nfd(name) } else { unicode.nfc(name) }).chars {
    match c {
      ' ' => for _ in 0..rng.between(1, 3) {
        text.add(some_of(invisibles, rng.below(2), edit rng) + some_of(spaces, 1, edit rng))
      }
      '\'' => text.add(some_of(apostrophes, 1, edit rng))
      'i' => text.add(some_of(forms_of_i, 1, edit rng))
      else => text.push_char(if rng.chance(0.5) { unicode.upper_char(c) } else { c })
    }

    text.add(some_of(invisibles, rng.below(2), edit rng))
  }

  text + some_of(spaces[..] + invisibles, rng.below(4), edit rng)
}

// These are all different clubs, however alike.
table Namesake | spelling: Str {
  two_words    | "Ash Vale"
  one_word     | "AshVale"
  hyphenated   | "Ash-Vale"
  accented     | "Ash Valé"
  possessive   | "Ash Vale's"
  plural       | "Ash Vales"
  with_i       | "Izmir Vale"
  acute_i      | "Izmír Vale"
  dot_below    | "Izmịr Vale"
  dotted_z     | "Iżmir Vale"
}

test "however its rows are spelled, a league is the same, with each club's first spelling" (
  rows: List<(Namesake, Namesake, Bool)>,
  seed: u32,
) {
  var rng = random.new(seed), first_spellings = Map<Namesake, Text>()
  var tidy: Text = match_header, untidy: Text = match_header
  for (home, away, is_played) in rows.filter(row => row.0 != row.1) {
    for club in [home, away] {
      typed = respelled(club.spelling, edit rng)
      _ = first_spellings.get_or_insert(club, unicode.trim(typed))
      tidy.add("{club.spelling},")
      untidy.add("{typed},")
    }

    score = if is_played { "1,0\n" } else { ",\n" }
    tidy.add(score)
    untidy.add(score)
  }

  expect parse(untidy)
    == League { ..parse(tidy), clubs: first_spellings.values().map(name => Club { name }) }
}

test "no spelling lets a club play itself, or have no name" (club: Namesake, seed: u32) {
  var rng = random.new(seed)
  (name, blank) = (respelled(club.spelling, edit rng), respelled("", edit rng))
  expect parse("{match_header}{name},{respelled(club.spelling, edit rng)},1,0\n") fails BadRow {
    line: 2,
    problem: :plays_itself,
  }

  expect parse(match_header + each("{name},{blank},,\n", "{blank},{name},,\n")) fails BadRow {
    line: 2,
    problem: :blank_name,
  }
}

test "only what's invisible, a space or an apostrophe makes no difference inside a name" {
  // This tries every character as far as the last white space, and every invisible one after it.
  for code in 0..=0x10ffff {
    c = Char.of(u32(code)) else continue
    is_invisible = unicode.is_default_ignorable(c)
    if code > 0x3000 and not is_invisible { continue }

    cell = "Ash{c}Vale".replace("\"", "\"\"")
    text = "{match_header}AshVale,Ash Vale,,\nAsh'Vale,Birch,,\n\"{cell}\",Birch,1,0\n"
    if c is '\n' | '\r' {
      expect parse(text) fails StrayQuote { line: 4 }
      continue
    }

    expect parse(text).played[0].home
      == if is_invisible {
        0
      } else if c.is_space() {
        1
      } else if apostrophes.has("{c}") {
        2
      } else {
        4
      }
  }
}

test "every letter is the same in each of its cases, as one character or several" {
  for code in 0..=0x10ffff {
    c = Char.of(u32(code)) else continue
    others = [unicode.upper_char(c), unicode.lower_char(c), unicode.title_char(c)]
    if others.all(other => other == c) { continue }

    name = "A{c}z"
    roster = Roster.of(parse("{match_header}{name},Birch,,\n").clubs)
    for other in others.map(other => "A{other}z") + [unicode.upper(name), unicode.lower(name)] {
      expect roster.find(other) == 0 and roster.find(unicode.nfd(other)) == 0
    }
  }
}

expect parse("{match_header}Kır,Kir,1,0\n") fails BadRow { line: 2, problem: :plays_itself }

test "a no-break space doesn't split the champions in two" with scenarios {
  input = """
    date,home,away,home_goals,away_goals
    1 May,Ash Vale,Birch,1,0
    8 May,Ash\u{a0}Vale,Cedar,1,0
    15 May,Birch,Cedar,3,0
    """

  expected = """
    3 matches played, 0 to play, 1 of 3 clubs to go up. Seasons simulated: 1,000 (seed 1).

    Club      Played  GD  Points  Likely place  Promotion
    Ash Vale       2  +2       6             1    certain
    Birch          2  +2       3             2        out
    Cedar          2  -4       0             3        out

    """

  with_tool(() => {
    expect odds("-", input) == CommandResult { stdout: expected }
  })
}

test "a Turkish name in capitals doesn't split the champions in two" with scenarios {
  input = """
    date,home,away,home_goals,away_goals
    ,Kasımpaşa,Ash,1,0
    ,Ash,KASIMPAŞA,0,1
    ,Ash,Birch,5,0
    ,Birch,Ash,0,0
    """

  expected = """
    4 matches played, 0 to play, 1 of 3 clubs to go up. Seasons simulated: 1,000 (seed 1).

    Club       Played  GD  Points  Likely place  Promotion
    Kasımpaşa       2  +2       6             1    certain
    Ash             4  +3       4             2        out
    Birch           2  -5       1             3        out

    """

  with_tool(() => {
    expect odds("- --matches 3", input) == CommandResult { stdout: expected }
  })
}

test "a club is shown as it was first spelled, and AshVale isn't Ash Vale" with scenarios {
  input = """
    date,home,away,home_goals,away_goals
    1 May,St Mary’s,Ash Vale,2,0
    8 May,AshVale,st  mary's,0,1
    15 May,Ash \u{200b} Va\u{ad}le,AshVale,4,0
    22 May,\u{200e} Ash\tVale,St Mary's\u{200b},,
    """

  expected = """
    3 matches played, 1 to play, 1 of 3 clubs to go up. Seasons simulated: 1,000 (seed 1).

    Club       Played  GD  Points  Likely place  Promotion
    St Mary’s       2  +3       6           1-2      60.7%  ! few results
    Ash Vale        2  +2       3           1-2      39.3%  ! few results
    AshVale         2  -5       0             3        out  ! few results (likely place)

    The matches that matter most. Swing is how many percentage points the result should move the
    club's chance. After it comes that chance if the match is a home win, a draw or an away win.

    St Mary’s: 60.7%                 Swing  Home win    Draw  Away win
      Ash Vale v St Mary’s (22 May)   47.7     <0.1%  >99.9%    >99.9%  ! few results, few seasons

    Ash Vale: 39.3%                  Swing  Home win    Draw  Away win
      Ash Vale v St Mary’s (22 May)   47.7    >99.9%   <0.1%     <0.1%  ! few results, few seasons

    ! marks thin evidence:
      few results: it rests on a club with under 8 results, whose strength is a guess.
      few seasons: too few simulated seasons went one of the ways; raise --seasons.

    """

  with_tool(() => {
    expect odds("-", input) == CommandResult { stdout: expected }
  })
}

test "a name that doesn't show is missing, and a club can't play its other spelling"
    with scenarios {
  with_tool(() => {
    expect odds(
      "-",
      "date,{match_header}1 May,Ash Vale,Birch,1,0\n8 May,Ash  Vale,Ash Vale\u{200b},,\n",
    ) == refusal(1, "line 3: a club can't play itself")
    expect odds("-", "date,{match_header}1 May,Ash,Birch,1,0\n8 May,Birch,\u{200b} \u{2060},,\n")
      == refusal(1, "line 3: a club's name is missing")
  })
}

test "a club is found by any spelling, and shown as the report shows it" with scenarios {
  input = match_header + "St\u{200e} Mary’s\u{1b},Birch,1,0\n"
  shown = "St Mary’s\u{fffd}"
  with_tool(() => {
    expect odds("-", input).stdout.contains("\n{shown}  ")
    expect odds("- --club \" ST\u{a0} mary's\u{1b}\"", input)
      == CommandResult { stdout: "{shown}: certain to go up, with no matches left.\n" }
  })
}

test "--club and a ruling find a Turkish name in lower case" with scenarios {
  input = """
    date,home,away,home_goals,away_goals
    1 May,İnegöl,"Ash, Old Boys",2,0
    8 May,Kasımpaşa,I\u{307}NEGÖL,1,1
    15 May,"Ash, Old Boys",KASIMPAŞA,,
    """

  headings = each("club,ruling", "\u{200b}club,ruling\u{a0}")
  with_tool(() => {
    scenarios.write_file("rulings.csv", "{headings}\nkasimpaşa,+4\n")
    expect odds("- --rulings rulings.csv --club inegöl", input)
      == CommandResult { stdout: "İnegöl: out of the race, with no matches left.\n" }
  })
}
