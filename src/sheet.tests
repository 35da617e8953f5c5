// Headings and cells, mostly by way of the match file. quotes.tests has the tests of stray quotes.
import random
import server/scenarios { run_command }
import ./helpers { invisibles, match_header, some_of, spaces }
import ./main { odds, refusal, sample, with_tool }
import ./match_file { parse }
import ./rulings

test "a row needs a cell for each column, and no more" {
  row = each("Ash,Birch,1", "Ash,Birch,1,0,", "Ash,Birch,1,0,1,6\"", " ")
  expect parse("{match_header}{row}\n") fails csv.ParseError { line: 2, kind: :wrong_cell_count }
}

test "a byte-order mark is dropped before the header, but not from a row" {
  text = each("", "\n") + "\u{feff}\"date\",{match_header}\u{feff}1 May,Ash,Birch,,\n"
  expect parse(text).remaining[0].date == "\u{feff}1 May"
}

test "a line can be any length" {
  expect parse("note,{match_header}{"a".repeat(2_000_000)},Ash,Birch,1,0\n").played.size == 1
}

// Returns a heading that looks the same, with white space around it and invisible characters in it.
fn disguised(heading: Str, edit rng: random.Rng) -> Text {
  var text = some_of(spaces[..] + invisibles, rng.below(3), edit rng)
  for c in heading.chars {
    text.add("{c}" + some_of(invisibles, rng.below(2), edit rng))
  }

  text + some_of(spaces[..] + invisibles, rng.below(3), edit rng)
}

test "what can't be seen in either file's headings changes nothing" (seed: u32) {
  var rng = random.new(seed)
  headings = ["Date", "home", "away", "home_goals", "away_goals", "match date", "", ""]
  row = "\n1 May,Ash,Birch,,,2 May,,\n"
  season = parse(headings.map(name => disguised(name, edit rng)).join(",") + row)
  expect season == parse(headings.join(",") + row)
  expect season.remaining[0].date == "1 May"

  var clubs = copy season.clubs
  text = "{disguised("Club", edit rng)},{disguised("ruling", edit rng)}\nAsh,-3\n"
  rulings.apply(text, edit clubs)
  expect clubs[0].adjustment == -3

  twice = each("date", "home", "note")
  expect parse("date,note,{disguised(twice, edit rng)},{match_header}") fails csv.ParseError {
    line: 1,
    kind: :duplicate_column,
  }
}

test "only what's invisible or white space makes no difference at the end of a heading" {
  for code in 0..=0x10ffff {
    c = Char.of(u32(code)) else continue
    is_unseen = unicode.is_default_ignorable(c) or c.is_space()
    if (code > 0x3000 and not is_unseen) or c is '\n' | '\r' | '"' { continue }

    // The other two columns have no names, unless this character shows.
    others = if is_unseen { "{c},{c}" } else { "," }
    season = parse("\"date{c}\",{others},{match_header}1 May,,,Ash,Birch,,\n")
    expect season.remaining[0].date == if is_unseen { "1 May" } else { "" }
  }
}

test "what can't be seen is refused outside a heading's quotes" with scenarios {
  advice = "a quote inside a quoted cell has to be doubled"
  rows = "1 May,Ash,Birch,2,0\n1 May,Cedar,Dale,1,1\n8 May,Ash,Cedar,,\n"
  with_tool(() => {
    expect odds("-", "\"date\"{each("\u{a0}", " ", "\u{200b}")},{match_header}{rows}")
      == refusal(1, "there's text after a cell's closing quote, on line 1 ({advice})")
  })
}

test "a repeat is refused though the date's heading has a character that doesn't show"
    with scenarios {
  input = sample.replace("date", "date{each("\u{a0}", "\u{200b}")}")
    + "2027-01-09,Kiln Road,Juniper Vale,2,0\n"

  with_tool(() => {
    expect run_command("- --promoted 3", input: input) == refusal(
      1,
      "line 382: this match is also on line 201; remove one, or give them different dates",
    )
  })
}
