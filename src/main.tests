// The options and the exit codes, and the helpers with which any test runs the real main on a
// simulated machine. The tests of every other subject are in the file that's named for it.
import server/scenarios { CommandResult, run_command, start_command }
import ./helpers { match_header }

pub const sample: Str = embed "../samples/half-season.csv"

pub const small_league = """
  date,home,away,home_goals,away_goals
  1 May,Ash,Birch,2,0
  1 May,Cedar,Damson,1,1
  8 May,Birch,Cedar,0,3
  8 May,Damson,Ash,1,2
  15 May,Ash,Cedar,,
  15 May,Birch,Damson,,
  """

pub fn with_tool(scene: fn()) {
  scenarios.run(main, autostart: false, files: [("league.csv", small_league)], scene)
}

pub fn odds(arguments: Str, input: Str = "") -> CommandResult {
  run_command("--promoted 1 --seasons 1000 {arguments}", input: input)
}

pub fn refusal(exit_code: u8, message: Str) -> CommandResult {
  CommandResult { exit_code, stderr: "promotion-odds: {message}\n" }
}

// Expects this output from the vector version and from the plain one.
pub fn expect_from_both(arguments: Str, input: Str, stdout: Str) {
  expect run_command(arguments, input: input) == CommandResult { stdout }
  expect run_command("{arguments} --plain", input: input) == CommandResult { stdout }
}

test "the odds are printed from a file or from standard input" with scenarios {
  expected = """
    4 matches played, 2 to play, 1 of 4 clubs to go up. Seasons simulated: 1,000 (seed 1).

    Club    Played  GD  Points  Likely place  Promotion
    Ash          2  +3       6           1-2      62.3%  ! few results
    Cedar        2  +3       4           1-2      37.7%  ! few results
    Damson       2  -1       1           3-4        out  ! few results (likely place)
    Birch        2  -5       0           3-4        out  ! few results (likely place)

    The matches that matter most. Swing is how many percentage points the result should move the
    club's chance. After it comes that chance if the match is a home win, a draw or an away win.

    Ash: 62.3%                 Swing  Home win    Draw  Away win
      Ash v Cedar (15 May)      47.0    >99.9%  >99.9%     <0.1%  ! few results, few seasons
      Birch v Damson (15 May)    0.4     62.2%   63.2%     62.0%  ! few results, few seasons

    Cedar: 37.7%               Swing  Home win    Draw  Away win
      Ash v Cedar (15 May)      47.0     <0.1%   <0.1%    >99.9%  ! few results, few seasons
      Birch v Damson (15 May)    0.4     37.8%   36.8%     38.0%  ! few results, few seasons

    ! marks thin evidence:
      few results: it rests on a club with under 8 results, whose strength is a guess.
      few seasons: too few simulated seasons went one of the ways; raise --seasons.

    """

  with_tool(() => {
    expect odds("league.csv") == CommandResult { stdout: expected }
    expect odds("league.csv --plain") == CommandResult { stdout: expected }
    expect odds("-", input: small_league) == CommandResult { stdout: expected }
  })
}

test "--matches limits each club's list" with scenarios {
  with_tool(() => {
    expect odds("league.csv --matches 1").stdout.count(" v ") == 2
    expect not odds("league.csv --matches 0").stdout.contains("Swing")
  })
}

test "the numbers of clubs and seasons have to make sense" with scenarios {
  with_tool(() => {
    expect run_command("league.csv --promoted 5") == refusal(1, "5 can't go up from 4 clubs")
    expect run_command("league.csv").exit_code == 2
    expect run_command("league.csv --promoted 0").exit_code == 2
    expect run_command("league.csv --promoted 1 --seasons 0").exit_code == 2
  })
}

test "no option can be given twice, even with the same value" with scenarios {
  joint = each(" ", "=")
  with_tool(() => {
    scenarios.write_file("1", "club,ruling\n")

    // The options come from the help, so that a new one is tried too.
    usages = run_command("--help").stdout
      .lines()
      .map(line => line.trim().cut_text("  ").0)
      .filter(usage => usage.starts_with("--"))
    expect usages.size >= 9

    for usage in usages {
      (name, value) = usage.cut(' ')
      option = if value is none { name } else { "{name}{joint}1" }
      promoted = if name == "--promoted" { "" } else { "--promoted 1" }
      answer = run_command("{option} league.csv {promoted} {option}")
      expect answer.exit_code == 2 and answer.stdout == ""
      expect answer.stderr.contains("{name} was given twice")
    }
  })
}

test "a second rulings file doesn't take the place of the first" with scenarios {
  with_tool(() => {
    scenarios.write_file("barred.csv", "club,ruling\nLarkfield,barred\n")
    scenarios.write_file("points.csv", "club,ruling\nCinder Lane,-6\n")
    arguments = "- --promoted 3 --rulings barred.csv --rulings points.csv --club Larkfield"
    answer = run_command(arguments, input: sample)
    expect answer.exit_code == 2 and answer.stdout == ""
    expect answer.stderr.contains("--rulings was given twice")
  })
}

test "a value or a file's name isn't taken for a repeat" with scenarios {
  with_tool(() => {
    scenarios.write_file("--plain", small_league)
    expect odds("--seed 1 --matches 1 --plain -- --plain") == odds("league.csv --matches 1")
  })
}

test "a file that can't be used is refused" with scenarios {
  with_tool(() => {
    expect odds("missing") == refusal(2, "\"missing\": no such file or folder")
    expect odds("-", input: match_header + "Ash,Ash,,\n")
      == refusal(1, "line 2: a club can't play itself")
    expect odds("-", input: match_header + "Ash,Birch\n")
      == refusal(1, "a row has a different number of cells than the header, on line 2")
    expect odds("-", input: "home,away\nAsh,Birch\n")
      == refusal(1, "home_goals: there's no column with this name, on line 2")
    expect odds("-", input: match_header) == refusal(1, "the file has no matches")
    scenarios.write_file("latin1.csv", [0xe9])
    expect odds("latin1.csv") == refusal(1, "the file isn't UTF-8 text")
  })
}

test "only the first mistake is named, in its own file's words" with scenarios {
  input = "date,{match_header}1 May,Ash,Birch,2,0\n1 May,Cedar,Dale,1,1\n8 May,Ash,Cedar,,\n"
  with_tool(() => {
    scenarios.write_file("short.csv", "club,ruling\nAsh,-3\nBirch\n")
    scenarios.write_file("barred.csv", "club,ruling\nAsh,barred\nBirch,barred\n")
    expect odds("- --rulings short.csv", input + "\"15 May,Birch,Dale,,\n")
      == refusal(1, "a quote isn't closed, on line 5")
    expect odds("- --rulings short.csv", input)
      == refusal(1, "rulings line 3: a row has a different number of cells than the header")
    expect run_command("- --promoted 3 --rulings barred.csv --club Elm", input: input)
      == refusal(1, "3 can't go up with 2 of the 4 clubs barred")
  })
}

test "a reader that goes away ends the tool with 141" with scenarios {
  with_tool(() => {
    process = start_command("league.csv --promoted 1 --seasons 10")
    process.close_output()
    expect process.wait_for_exit(1m) == 141
  })
}
