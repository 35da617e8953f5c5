// A row is one line in both files, so that a stray quote can't hide a match or a ruling.
import csv
import server/scenarios
import ./helpers { match_header }
import ./main { odds, refusal, with_tool }
import ./match_file { BadRow, parse }
import ./rulings { clubs_after }
import ./sheet { StrayQuote }

test "stray quotes don't hide the row between them, in either file" {
  ditto = "date,{match_header}1 May,Ash,Birch,1,0\n\",Cedar,Damson,5,0\n\",Elm,Fir,1,0\n"
  expect parse(ditto) fails StrayQuote { line: 3 }

  in_header = "\"note,{match_header}\",Ash,Birch,1,0\n,Elm,Fir,1,0\n"
  expect parse(in_header) fails StrayQuote { line: 1 }

  in_rulings = "date,club,ruling\n1 May,Ash Vale,1\n\",Ash Vale,2\n\",Ash Vale,3\n"
  expect clubs_after(in_rulings) fails StrayQuote { line: 3 }
}

// Returns rows of 1 to 7 cells, in which a quote is still open at the end of the first line.
fn rows_with_a_line_break() -> List<Text> {
  var rows = List<Text>()
  for line_break in ["\n", "\r\n", "\r"] {
    // These are a blank cell, a note, ditto marks, a quote that ends mid-cell and one that never
    // does.
    for cell in ["\"|\"", "\"a \"\"b\"\"|c\"", "\",A,B|\"", "\"|\"a", "\"a|b"] {
      for commas in 0..7 {
        for before in 0..=commas {
          rows.push(
            ",".repeat(before) + cell.replace("|", line_break) + ",".repeat(commas - before)
          )
        }
      }
    }
  }

  rows
}

test "a line break inside quotes is refused at its row, in any column, with any commas" {
  for row in rows_with_a_line_break() {
    for (above, line) in [("", 1), ("\r\n", 2), ("date,{match_header}\n1,Ash,Birch,1,0\n", 4)] {
      expect parse("{above}{row}\n2,Ash,Birch,1,0\n") fails StrayQuote { line }
    }

    for (above, line) in [("", 1), ("why,club,ruling\n\n,Ash Vale,1\n", 4)] {
      expect clubs_after("{above}{row}\n,Ash Vale,1\n") fails StrayQuote { line }
    }
  }
}

test "a mistake ahead of a line break, or a quote with no row to take in, is named as it is" {
  expect parse("{match_header}Ash,Ash,,\n\"Ash\n\",Birch,,\n") fails BadRow {
    line: 2,
    problem: :plays_itself,
  }

  (row, kind) = each(
    ("6\",Birch,,\nAsh,Birch,,\n", csv.ErrorKind.bare_quote),
    ("6\",\"Birch,,\nAsh,Birch,,\n", csv.ErrorKind.bare_quote),
    ("\u{feff}\"Ash,\",Birch,,\nAsh,Birch,,\n", csv.ErrorKind.unclosed_quote),
    ("Ash,Birch,,\rAsh,Birch,,\n", csv.ErrorKind.bare_cr),
    ("\"Ash,Birch,,\n", csv.ErrorKind.unclosed_quote),
  )

  expect parse(match_header + row) fails csv.ParseError { line: 2, kind }
}

// What someone might type in a column that's only a label.
table Label | cell: Str         | is_stray: Bool {
  empty     | ""                | false
  quoted    | "\"wet, windy\""  | false
  wrapped   | "\"Sat,\n1 May\"" | true
  ditto     | "\""              | true
  unclosed  | "\"late"          | true
  inches    | "6\""             | true
}

test "whatever the quotes, every match counts or the file is refused" {
  ending = each("\n", "\r\n\r\n")
  for choice in 0..Label.all.size.pow(6) {
    labels = List.filled_by(6, at => Label.all[choice / Label.all.size.pow(at) % Label.all.size])
    var text = "date,home,away,pitch,home_goals,away_goals,note"
    for (row, clubs) in [(labels[..3], "Ash,Birch"), (labels[3..], "Birch,Ash")] {
      text.add("{ending}{row[0].cell},{clubs},{row[1].cell},1,0,{row[2].cell}")
    }

    season = parse(text) catch _ {
      expect labels.any(label => label.is_stray)
      continue
    }

    expect season.played.size == 2
  }
}

test "however short its rows, every line is a match or the file is refused" (
  rows: List<(Label, u8)>,
) {
  var text = "date,{match_header}"
  for (date, dropped) in rows.first_items(3) {
    cells = [date.cell, "Ash", "Birch", "", ""]
    text.add(cells[..5 - dropped % 3].join(",") + each("\n", "\r"))
  }

  season = parse(text) catch _ { return }
  expect season.remaining.size == text.count("\n") + text.count("\r") - 1
}

const stray_quote = "a quote seems to take in the next row; remove it, or the line break inside it"

test "ditto marks don't hide a fixture that lacks its last commas" with scenarios {
  input = """
    date,home,away,home_goals,away_goals
    1 May,Ash,Birch,1,0
    ",Cedar,Ash
    ",Birch,Cedar,0,0
    """

  with_tool(() => {
    expect odds("-", input) == refusal(1, "line 3: {stray_quote}")
  })
}

test "a note of two lines is refused, but not one with commas and quotes" with scenarios {
  input = """
    date,home,away,home_goals,away_goals,note
    1 May,Ash,Birch,1,0,"wet, ""very"" wet"
    8 May,Cedar,Ash,2,2,"late start
    no referee"
    15 May,Birch,Cedar,,,
    """

  with_tool(() => {
    expect odds("-", input) == refusal(1, "line 3: {stray_quote}")
    expect odds("league.csv --rulings -", "club,ruling,why\nAsh,-3,\"late start\nno referee\"\n")
      == refusal(1, "rulings line 2: {stray_quote}")
  })
}
