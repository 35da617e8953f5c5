// A match with the same clubs and date as an earlier one is refused.
import server/scenarios { CommandResult, run_command }
import ./helpers { match_header }
import ./main { odds, refusal, with_tool }
import ./match_file { BadRow, parse }

test "a result is refused while its fixture is still in the file" with scenarios {
  input = """
    date,home,away,home_goals,away_goals
    1 May,Ash,Birch,1,0
    8 May,Ash,Cedar,1,1
    15 May,Birch,Cedar,,
    15 May,Birch,Cedar,3,0
    """

  with_tool(() => {
    expect odds(each("-", "- --counts"), input) == refusal(
      1,
      "line 5: this match is also on line 4; remove one, or give them different dates",
    )
  })
}

test "the first repeat is named, however its clubs are spelled" with scenarios {
  input = """
    date,home,away,home_goals,away_goals
    1 May,Ash Vale,Birch,1,0
    8 May,Birch,Cedar,,
     1 May ,ash\u{a0}vale,BIRCH,2,0
    8 May,Birch,Cedar,,
    """

  with_tool(() => {
    expect odds("-", input) == refusal(
      1,
      "line 4: this match is also on line 2; remove one, or give them different dates",
    )
  })
}

test "a walkover can't repeat a match, or be repeated" {
  other = each("W,L", "L,W", "1,0", ",")
  (first, second) = each(("W,L", other), (other, "W,L"))
  expect parse(
    "date,{match_header}1 May,Ash,Birch,{first}\n1 May,Ash,Birch,{second}\n"
  ) fails BadRow { line: 3, problem: :also_on_line(2) }
}

test "a double-header, a return match and rows with no date all count" with scenarios {
  input = """
    date,home,away,home_goals,away_goals
    1 May,Ash,Birch,1,0
    1 May (2),Ash,Birch,1,0
    1 May,Birch,Ash,2,0
    ,Birch,Cedar,1,1
    ,Birch,Cedar,1,1
    ,Birch,Cedar,,
    """

  expected = """
    5 matches played, 1 to play, 1 of 3 clubs to go up. Seasons simulated: 1,000 (seed 1).

    Club   Played  GD  Points  Likely place  Promotion
    Ash         3   0       6           1-2      27.1%  ! few results
    Birch       5   0       5           1-3      72.9%  ! few results
    Cedar       2   0       2           2-3        out  ! few results (likely place)

    The matches that matter most. Swing is how many percentage points the result should move the
    club's chance. After it comes that chance if the match is a home win, a draw or an away win.

    Ash: 27.1%       Swing  Home win    Draw  Away win
      Birch v Cedar   39.5     <0.1%   <0.1%    >99.9%  ! few results, few seasons

    Birch: 72.9%     Swing  Home win    Draw  Away win
      Birch v Cedar   39.5    >99.9%  >99.9%     <0.1%  ! few results, few seasons

    ! marks thin evidence:
      few results: it rests on a club with under 8 results, whose strength is a guess.
      few seasons: too few simulated seasons went one of the ways; raise --seasons.

    """

  with_tool(() => {
    expect odds("-", input) == CommandResult { stdout: expected }
  })
}

table Pairing | cells: Str        | clubs: Str {
  first_leg   | "Ash Vale,Birch"  | "AB"
  respelled   | "ash  vale,BIRCH" | "AB"
  return_leg  | "Birch,Ash Vale"  | "BA"
  other_guest | "Ash Vale,Cedar"  | "AC"
  other_host  | "Cedar,Birch"     | "CB"
}

// Two cells have the same date if they have the same `day`.
table Date | cell: Str        | day: Int? {
  empty    | ""               | none
  blank    | " \u{a0}"        | none
  plain    | "1 May"          | 1
  padded   | "\u{a0} 1 May\t" | 1
  quoted   | "\"1 May \""     | 1
  lower    | "1 may"          | 2
  spaced   | "1  May"         | 3
  hidden   | "1 May\u{200b}"  | 4
  labeled  | "1 May (2)"      | 5
}

data Entry { date: Date, pairing: Pairing, is_played: Bool }

test "every row counts once, unless it's a repeat, and then the first is refused" (
  entries: List<Entry>,
) with scenarios {
  var input = "date,{match_header},Ash Vale,Birch,0,0\n"
  var played = 1
  var first_repeat: (Int, Int)? = none
  for at, entry in entries {
    // With a blank row after each, entry `at` is on line `3 + 2 * at`.
    score = if entry.is_played { "{at % 3},0" } else { "," }
    input.add("{entry.date.cell},{entry.pairing.cells},{score}\n,,,,\n")
    played += Int(entry.is_played)
    if first_repeat is not none or entry.date.day is none { continue }

    first_repeat = entries[..at]
      .find_where(
        other => other.date.day == entry.date.day and other.pairing.clubs == entry.pairing.clubs
      )
      .map(earlier => (3 + 2 * at, 3 + 2 * earlier))
  }

  with_tool(() => {
    answer = run_command("- --promoted 1 --seasons 1 --plain", input: input)
    if first_repeat is some((line, earlier)) {
      advice = "remove one, or give them different dates"
      expect answer == refusal(1, "line {line}: this match is also on line {earlier}; {advice}")
    } else {
      to_play = 1 + entries.size - played
      expect answer.stdout.starts_with(
        "{played.with_noun("match", "matches")} played, {to_play} to play"
      )
    }
  })
}
