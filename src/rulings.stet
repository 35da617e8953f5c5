// The CSV file of a league's rulings on its clubs.
import csv
import ./league { Adjustment, BadRow, Club, Problem }
import ./names { Roster }

data Row { club: Text, ruling: Text }

Row is csv.Csv

fn apply_one(ruling: Str, edit club: Club) {
  if ruling.lower_ascii() == "barred" {
    club.is_barred = true
    return
  }

  number = ruling.to_int() else fail Problem.bad_ruling
  points = Adjustment.of(number) else fail Problem.bad_ruling
  club.adjustment = Adjustment.of(club.adjustment + points) else fail Problem.too_many_points
}

// Applies each of a file's rulings to the club that it names.
pub fn apply(text: Str, edit clubs: [Club]) {
  var rows = league.Sheet(text)

  // Otherwise a lone ruling would pass for a header, and be lost.
  if not rows.reader.names.has("club") or not rows.reader.names.has("ruling") {
    fail BadRow { line: rows.line, problem: :no_rulings_header }
  }

  roster = Roster.of(clubs)
  while rows.next_row() {
    row = rows.reader.decode<Row>(csv.RecordOptions { trim_cells: true })
    {
      number = roster.find(row.club)
        else fail if names.is_blank(row.club) { Problem.blank_name } else { Problem.unknown_club }
      apply_one(row.ruling, edit clubs[number])
    } catch problem {
      fail BadRow { line: rows.line, problem }
    }
  }
}
