// The CSV file of a league's results, walkovers and remaining matches.
import csv
import error
import system
import unicode
import ./league { Fixture, Goals, League, Result, Walkover, max_matches }
import ./names { Roster }
import ./sheet as sheets { Sheet }

pub type Problem =
  | blank_name
  | plays_itself
  | half_a_score
  | bad_score
  | too_many
  | also_on_line(Int)

pub fn Problem.message(self) -> Text {
  match self {
    :blank_name => "a club's name is missing"
    :plays_itself => "a club can't play itself"
    :half_a_score => "give both scores, or neither for a match that's still to play"
    :bad_score => "a score has to be a whole number from 0 to 99"
    :too_many => "there are too many matches to add up their goals"
    :also_on_line(line) =>
      "this match is also on line {line}; remove one, or give them different dates"
  }
}

pub data BadRow { line: Int, problem: Problem }

const known_columns = ["home", "away", "home_goals", "away_goals", "date"]

fn quoted(column: Str) -> Text {
  start = Text.from_chars(column.char_list().first_items(40))
  "'{error.printable(start, system.no_limit)}'"
}

// The hint lists the first few columns that aren't used, since one may be this one misspelled.
fn missing_column(sheet: Sheet, column: Str) -> csv.RecordError {
  unused = sheet.columns.filter(name => not known_columns.has(name))
  var listed = unused.first_items(3).map(quoted)
  if unused.size > listed.size { listed.push("some more") }

  hint = if listed.is_empty() { "" } else { "no field matches {listed.join(" or ")}" }
  csv.RecordError { column, line: sheet.line, message: "there's no column with this name", hint }
}

data Row { home: Str, away: Str, home_goals: Str, away_goals: Str, date: Str }

fn current_row(sheet: Sheet) -> Row {
  Row {
    home: sheet.cell("home") else fail missing_column(sheet, "home"),
    away: sheet.cell("away") else fail missing_column(sheet, "away"),
    home_goals: sheet.cell("home_goals") else fail missing_column(sheet, "home_goals"),
    away_goals: sheet.cell("away_goals") else fail missing_column(sheet, "away_goals"),
    date: unicode.trim(sheet.cell("date") else ""),
  }
}

// The line of each match that has a date, whether or not it's been played.
type Calendar { lines: Map<Fixture, Int> = Map() }

fn Calendar.add(edit self, home: Size, away: Size, date: Str, line: Int) {
  if date.is_empty() { return }

  if @lines.put(Fixture { home, away, date }, line) is some(earlier) {
    fail Problem.also_on_line(earlier)
  }
}

fn parse_goals(cell: Str) -> Goals {
  number = cell.parse_digits(10) else fail Problem.bad_score
  Goals.of(number) else fail Problem.bad_score
}

// Tests pass a lower `limit` on the number of matches.
pub fn parse(text: Str, walkover_goals: Goals = 0, limit: Size = max_matches) -> League {
  require limit <= max_matches

  var roster = Roster.of([]), calendar = Calendar {}
  var played = List<Result>(), walkovers = List<Walkover>(), remaining = List<Fixture>()
  var sheet = Sheet(text)
  while sheet.next_row() {
    row = current_row(sheet)
    {
      if played.size + walkovers.size + remaining.size == limit { fail Problem.too_many }

      home = roster.find_or_add(row.home) else fail Problem.blank_name
      away = roster.find_or_add(row.away) else fail Problem.blank_name
      if home == away { fail Problem.plays_itself }

      match (row.home_goals, row.away_goals) {
        ("", "") => remaining.push(Fixture { home, away, date: row.date })
        ("", _) | (_, "") => fail Problem.half_a_score
        ("W" | "w", "L" | "l") =>
          walkovers.push(Walkover { winner: home, loser: away, goals: walkover_goals })
        ("L" | "l", "W" | "w") =>
          walkovers.push(Walkover { winner: away, loser: home, goals: walkover_goals })
        (scored, conceded) => played.push(Result {
          home,
          away,
          home_goals: parse_goals(scored),
          away_goals: parse_goals(conceded),
        })
      }

      calendar.add(home, away, row.date, sheet.line)
    } catch problem {
      fail BadRow { line: sheet.line, problem }
    }
  }

  // allow(slow-guard): it's one pass over the matches, once in a run.
  League { clubs: roster.clubs, played, walkovers, remaining }
}
