import ./helpers { clubs_named }

const header = "club,ruling\n"

pub fn clubs_after(text: Str) -> List<Club> {
  var clubs = clubs_named(["Ash Vale", "St Mary’s"])
  apply(text, edit clubs)
  clubs
}

fn adjustments_after(text: Str) -> List<Int> { clubs_after(text).map(club => Int(club.adjustment)) }

test "a header alone means no rulings" {
  expect clubs_after(header) == clubs_named(["Ash Vale", "St Mary’s"])
}

test "a file without its header isn't taken for one with no rulings" {
  expect clubs_after(
    each("", "Ash Vale,-3\n", "club,points\n", "team,ruling\nAsh Vale,1\n")
  ) fails BadRow { line: 1, problem: :no_header }
}

test "a spreadsheet's file is read, whatever its columns' order" {
  text = "\u{feff}Why, Ruling ,CLUB\r\n\"late, again\", -3 ,Ash Vale\r\n,,\r\n,+1,St Mary’s\r\n"
  expect adjustments_after(text) == [-3, 1]
}

expect adjustments_after(header + "Ash Vale,-999\nSt Mary’s,998\nSt Mary’s,1\n") == [-999, 999]

test "barred may have any capitals, be said twice, and go with points" {
  word = each("barred", "Barred", " BARRED ")
  expect clubs_after("{header}Ash Vale,{word}\nAsh Vale,-2\n" + each("", "Ash Vale,barred\n"))
    == [Club { name: "Ash Vale", adjustment: -2, is_barred: true }, Club { name: "St Mary’s" }]
}

// Each of these follows a ruling that takes 999 points from Ash Vale.
table Mistake   | row: Str                        | problem: Problem {
  no_name       | "\u{200b},1"                    | :blank_name
  other_club    | "AshVale,1"                     | :unknown_club
  no_ruling     | "Ash Vale,"                     | :bad_ruling
  other_word    | "Ash Vale,banned"               | :bad_ruling
  fraction      | "Ash Vale,1.5"                  | :bad_ruling
  two_signs     | "Ash Vale,+-1"                  | :bad_ruling
  too_high      | "Ash Vale,1000"                 | :bad_ruling
  too_low       | "St Mary’s,-1000"               | :bad_ruling
  enormous      | "Ash Vale,99999999999999999999" | :bad_ruling
  total_too_low | "Ash Vale,-1\nAsh Vale,1"       | :too_many_points
}

test "the first bad row is refused, with its line" {
  mistake = each(Mistake.all)
  expect clubs_after("{header}Ash Vale,-999\n{mistake.row}\nElm,1\n") fails BadRow {
    line: 3,
    problem: mistake.problem,
  }
}

table Spelling   | cell: Str                | club: Size {
  ash            | "Ash Vale"               | 0
  ash_respelled  | "\u{200b}ASH\u{a0} vale" | 0
  mary           | "St Mary’s"              | 1
  mary_respelled | "st mary's "             | 1
}

test "every number counts once, until a running total is out of range" (
  rows: List<(Spelling, Adjustment)>,
) {
  text = header + rows.map(((spelling, points)) => "{spelling.cell},{points}\n").join("")
  var totals: List<Int> = [0, 0]
  for at, (spelling, points) in rows {
    totals[spelling.club] += points
    if totals[spelling.club].abs() > 999 {
      expect clubs_after(text) fails BadRow { line: at + 2, problem: :too_many_points }
      return
    }
  }

  expect adjustments_after(text) == totals
}
