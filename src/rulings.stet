// The CSV file of a league's rulings on its clubs.
import ./league { Adjustment, Club }
import ./names { Roster }
import ./sheet as sheets { Sheet }

pub table Problem | message: Str {
  no_header       | "the first row has to name the columns club and ruling"
  blank_name      | "a club's name is missing"
  unknown_club    | "this club isn't in any match; check its spelling"
  bad_ruling      | "a ruling has to be barred, or a whole number of points from -999 to 999"
  too_many_points | "this takes the club's total outside -999 to 999"
}

pub data BadRow { line: Int, problem: Problem }

fn apply_one(ruling: Str, edit club: Club) {
  if ruling.lower_ascii() == "barred" {
    club.is_barred = true
    return
  }

  number = ruling.to_int() else fail Problem.bad_ruling
  points = Adjustment.of(number) else fail Problem.bad_ruling
  club.adjustment = Adjustment.of(club.adjustment + points) else fail Problem.too_many_points
}

// Applies each of a file's rulings to the club that it names.
pub fn apply(text: Str, edit clubs: [Club]) {
  var sheet = Sheet(text)

  // Otherwise a lone ruling would pass for a header, and be lost.
  if not sheet.columns.has("club") or not sheet.columns.has("ruling") {
    fail BadRow { line: sheet.line, problem: :no_header }
  }

  roster = Roster.of(clubs)
  while sheet.next_row() {
    (some(name), some(ruling)) =
      (sheet.cell("club"), sheet.cell("ruling")) else panic("the header has both columns")
    {
      number = roster.find(name)
        else fail if names.is_blank(name) { Problem.blank_name } else { Problem.unknown_club }
      apply_one(ruling, edit clubs[number])
    } catch problem {
      fail BadRow { line: sheet.line, problem }
    }
  }
}
