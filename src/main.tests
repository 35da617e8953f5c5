// These tests run the real main on a simulated machine.
import server/scenarios { CommandResult, run_command, start_command }

const header = "home,away,home_goals,away_goals\n"

const small_league = """
  date,home,away,home_goals,away_goals
  1 May,Ash,Birch,2,0
  1 May,Cedar,Damson,1,1
  8 May,Birch,Cedar,0,3
  8 May,Damson,Ash,1,2
  15 May,Ash,Cedar,,
  15 May,Birch,Damson,,
  """

fn with_tool(scene: fn()) {
  scenarios.run(main, autostart: false, files: [("league.csv", small_league)], scene)
}

fn refusal(exit_code: u8, message: Str) -> CommandResult {
  CommandResult { exit_code, stderr: "promotion-odds: {message}\n" }
}

test "the table is printed from a file or from standard input" with scenarios {
  expected = """
    Club    Played  GD  Points
    Ash          2  +3       6
    Cedar        2  +3       4
    Damson       2  -1       1
    Birch        2  -5       0

    """

  with_tool(() => {
    expect run_command("league.csv") == CommandResult { stdout: expected }
    expect run_command("-", input: small_league) == CommandResult { stdout: expected }
  })
}

test "a file that can't be used is refused" with scenarios {
  with_tool(() => {
    expect run_command("missing") == refusal(2, "\"missing\": no such file or folder")
    expect run_command("-", input: header + "Ash,Ash,,\n")
      == refusal(1, "line 2: a club can't play itself")
    expect run_command("-", input: header + "Ash,Birch\n")
      == refusal(1, "a row has a different number of cells than the header, on line 2")
    expect run_command("-", input: "home,away\nAsh,Birch\n")
      == refusal(1, "home_goals: there's no column with this name, on line 2")
    scenarios.write_file("latin1.csv", [0xe9])
    expect run_command("latin1.csv") == refusal(1, "the file isn't UTF-8 text")
  })
}

test "a reader that goes away ends the tool with 141" with scenarios {
  with_tool(() => {
    process = start_command("league.csv")
    process.close_output()
    expect process.wait_for_exit(1m) == 141
  })
}
