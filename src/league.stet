// A league's clubs, results and remaining matches, and the CSV file that they're read from.
import csv
import system
import unicode
import ./names { Roster }

// The cap on one side's score. A simulated score stops here, and a result above it is refused.
pub const max_goals = 99

pub type Goals = Int where 0 <= it <= max_goals

// With more matches than this, a club's goals might not fit in a vector's 32-bit lane.
pub const max_matches = Int(i32.max_value()) / max_goals

// The points that rulings have given a club, or taken from it.
pub type Adjustment = Int where -999 <= it <= 999

pub data Club { name: Text, adjustment: Adjustment = 0, is_barred: Bool = false }

pub spec fn may_go_up(clubs: [Club], club: Int) -> Bool {
  0 <= club < clubs.size and not clubs[club].is_barred
}

// In a match, a club is its position in `League.clubs`. The date is only a label, and may be empty.
pub data Fixture { home: Size, away: Size, date: Text = "" }
pub data Result { home: Size, away: Size, home_goals: Goals, away_goals: Goals }

// A match that was awarded. It's in the table, but it isn't a result, so it's no evidence.
pub data Walkover { winner: Size, loser: Size, goals: Goals }

pub data League {
  clubs: List<Club>,
  played: List<Result>,
  walkovers: List<Walkover> = [],
  remaining: List<Fixture>,
}
  where played.size + walkovers.size + remaining.size <= max_matches
    and clubs.size <= 2 * max_matches
    and every result in played { are_opponents(result.home, result.away, clubs.size) }
    and every walkover in walkovers { are_opponents(walkover.winner, walkover.loser, clubs.size) }
    and every fixture in remaining { are_opponents(fixture.home, fixture.away, clubs.size) }

fn are_opponents(home: Size, away: Size, club_count: Size) -> Bool {
  home != away and home < club_count and away < club_count
}

pub spec fn matches_of(fixtures: [Fixture], club: Int) -> Int {
  claim result >= 0

  fixtures.sum(fixture => Int(club == fixture.home) + Int(club == fixture.away))
}

pub spec fn are_between(fixtures: [Fixture], club_count: Int) -> Bool {
  every fixture in fixtures {
    fixture.home != fixture.away and fixture.home < club_count and fixture.away < club_count
  }
}

// Whether these are results for those fixtures, one for each and in their order.
pub spec fn are_results_of(results: [Result], fixtures: [Fixture]) -> Bool {
  results.size == fixtures.size and every at in 0..fixtures.size {
    results[at].home == fixtures[at].home and results[at].away == fixtures[at].away
  }
}

// Returns the number of matches that each club has still to play.
pub fn matches_left(club_count: Size, remaining: [Fixture]) -> List<Size> {
  claim result.size == club_count
  claim every club, left in result { left == matches_of(remaining, club) }

  var left = List.filled(club_count, Size(0))
  for fixture in remaining {
    left[fixture.home] += 1
    left[fixture.away] += 1
  }

  left
}

// What can be wrong with a row of the match file, or of the rulings file.
pub type Problem =
  | blank_name
  | plays_itself
  | half_a_score
  | bad_score
  | stray_quote
  | too_many
  | also_on_line(Int)
  | no_rulings_header
  | unknown_club
  | bad_ruling
  | too_many_points

pub fn Problem.message(self) -> Text {
  match self {
    :blank_name => "a club's name is missing"
    :plays_itself => "a club can't play itself"
    :half_a_score => "give both scores, or neither for a match that's still to play"
    :bad_score => "a score has to be a whole number from 0 to 99"
    :stray_quote => "a quote seems to take in the next row; remove it, or the line break inside it"
    :too_many => "there are too many matches to add up their goals"
    :also_on_line(line) =>
      "this match is also on line {line}; remove one, or give them different dates"
    :no_rulings_header => "the first row has to name the columns club and ruling"
    :unknown_club => "this club isn't in any match; check its spelling"
    :bad_ruling => "a ruling has to be barred, or a whole number of points from -999 to 999"
    :too_many_points => "this takes the club's total outside -999 to 999"
  }
}

pub data BadRow { line: Int, problem: Problem }

data Row { home: Text, away: Text, home_goals: Text?, away_goals: Text?, date: Text? }

Row is csv.Csv

// The line of each match that has a date, whether or not it's been played.
type Calendar { lines: Map<Fixture, Int> = Map() }

fn Calendar.add(edit self, home: Size, away: Size, date: Str, line: Int) {
  if date.is_empty() { return }

  if @lines.put(Fixture { home, away, date }, line) is some(earlier) {
    fail Problem.also_on_line(earlier)
  }
}

fn parse_goals(cell: Str) -> Goals {
  number = cell.parse_digits(10) else fail Problem.bad_score
  Goals.of(number) else fail Problem.bad_score
}

const line_breaks = ascii_set("\r\n")

// Returns the first mistake in a line of CSV that's read by itself.
fn mistake_in(line: Str) -> csv.ErrorKind? {
  _ = csv.rows(line, ',') catch e { return e.kind }
  none
}

// Whether a line's first break is inside quotes. A lone CR counts, as it could hide a row too.
fn leaves_a_quote_open(line: Str) -> Bool {
  if not line.has('"') { return false }

  // Counting the quotes saves reading the line twice.
  before_break = line.cut('\r').0
  before_break.bytes.count(c => c == '"') % 2 == 1 and mistake_in(before_break) == :unclosed_quote
}

// Reads the match file or the rulings file, in which a row is one line. Otherwise two stray quotes
// would make valid CSV, with the rows between them hidden in one cell.
pub unique type Sheet { rest: Str, pub readonly line: Int = 0, pub readonly reader: csv.LineReader }

// Returns the next line, with its ending.
fn Sheet.next_line(edit self) -> Str? {
  if @rest.is_empty() { return none }

  line = @rest[..min(@rest.bytes.find_or_end('\n') + 1, @rest.size)]
  @line += 1

  // At the end of the file, an open quote has no row to take in, and the reader refuses it.
  if leaves_a_quote_open(line) and @rest.trim_end().bytes.find_in(line_breaks) is not none {
    fail BadRow { line: @line, problem: :stray_quote }
  }

  @rest = @rest[line.size..]
  line
}

// Returns true if the reader now has a row, and false for the header or a blank line.
fn Sheet.read(edit self, line: Str) -> Bool {
  kind = match @reader.add_line(line) {
    :row => return true
    :need_input if not @reader.is_mid_row() => return false
    // The reader is still inside quotes, and holds back any mistake that came before them.
    :need_input => mistake_in(line) else :unclosed_quote
    :invalid(reason) => reason
  }

  fail csv.ParseError { line: @line, kind }
}

fn column_name(heading: Str) -> Text {
  unicode.trim(names.without_invisibles(heading)).lower_ascii()
}

// Reads as far as the header. The reader is given the columns' names in place of the headings.
pub fn Sheet.new(text: Str) -> Sheet {
  options = csv.Options { max_row_bytes: system.no_limit }
  var sheet = Sheet { rest: text, reader: csv.named_line_reader_with(options) }
  while sheet.reader.names.is_empty() and sheet.next_line() is some(line) {
    rows = csv.rows(line, ',') catch e { fail csv.ParseError { ..e, line: sheet.line } }
    var header = ""
    for headings in rows {
      csv.add_exact_row(edit header, headings.map(column_name), ',')
    }

    _ = sheet.read(header)
  }

  // A header that's missing belongs on the first line.
  if sheet.reader.names.is_empty() { sheet.line = 1 }
  sheet
}

// Moves to the next row. It skips one of empty cells, which is how a spreadsheet saves a blank one.
pub fn Sheet.next_row(edit self) -> Bool {
  while @next_line() is some(line) {
    if @read(line) and not @reader.row.all(cell => cell.is_blank()) { return true }
  }

  false
}

// Tests pass a lower `limit` on the number of matches.
pub fn parse(text: Str, walkover_goals: Goals = 0, limit: Size = max_matches) -> League {
  require limit <= max_matches

  var roster = Roster.of([]), calendar = Calendar {}
  var played = List<Result>(), walkovers = List<Walkover>(), remaining = List<Fixture>()
  var rows = Sheet(text)
  while rows.next_row() {
    row = rows.reader.decode<Row>(csv.RecordOptions { allow_missing: ["date"], trim_cells: true })
    {
      if played.size + walkovers.size + remaining.size == limit { fail Problem.too_many }

      home = roster.find_or_add(row.home) else fail Problem.blank_name
      away = roster.find_or_add(row.away) else fail Problem.blank_name
      if home == away { fail Problem.plays_itself }

      date = if row.date is some(typed) { unicode.trim(typed) } else { "" }
      match (row.home_goals, row.away_goals) {
        (none, none) => remaining.push(Fixture { home, away, date })
        (some("W" | "w"), some("L" | "l")) =>
          walkovers.push(Walkover { winner: home, loser: away, goals: walkover_goals })
        (some("L" | "l"), some("W" | "w")) =>
          walkovers.push(Walkover { winner: away, loser: home, goals: walkover_goals })
        (some(scored), some(conceded)) => played.push(Result {
          home,
          away,
          home_goals: parse_goals(scored),
          away_goals: parse_goals(conceded),
        })
        else => fail Problem.half_a_score
      }

      calendar.add(home, away, date, rows.line)
    } catch problem {
      fail BadRow { line: rows.line, problem }
    }
  }

  // allow(slow-guard): it's one pass over the matches, once in a run.
  League { clubs: roster.clubs, played, walkovers, remaining }
}
