// Reads a league's matches, simulates the rest of its season, and prints each club's chances.
import cli
import cores
import csv
import io
import system
import ./batch
import ./counts_file
import ./forecast as forecasts { Forecast }
import ./league { Club, Goals, League }
import ./match_file
import ./names { Roster }
import ./plain
import ./report
import ./rulings
import ./sheet
import ./simulation { Counts, Plan }

type Count = Int where 1 <= it

// Simulates the rest of a league's season, to show each club its chance of promotion and the
// matches that matter most.
data Options {
  file: cli.FileOrDash,       // a CSV file with the columns home, away, home_goals and away_goals
  promoted: Count,            // how many clubs go up
  rulings: cli.FileOrDash?,   // a CSV file with the columns club and ruling (points, or barred)
  walkover_goals: Goals = 0,  // the winner's goals in a walkover, whose scores are W and L
  matches: Size = 3,          // how many matches to show for each club
  seasons: Count = 200_000,   // how many times to play out the season
  seed: Int = 1,              // the same seed gives the same answer
  club: Text?,                // print a short message for this club, in place of the report
  counts: Bool,               // print the exact counts as CSV, in place of the report
  plain: Bool,                // play one season at a time, which gives the same answer more slowly
}
  where not (file.path() is none and rulings is some(other) and other.path() is none),
    "FILE and --rulings can't both be standard input",
    not (counts and club is not none), "--club and --counts can't be used together"

Options is cli.Cli { file as "FILE", club as "--club NAME" }

fn read_options() -> Options {
  options = cli.read<Options>("promotion-odds", reject_repeats: true)

  // `reject_repeats` only refuses a repeated option that takes a value, so a repeated flag such as
  // --plain is refused here. After `--`, there's only the file.
  var given = Set<Text>()
  for argument in Env.args() {
    if argument == "--" { break }
    if argument.starts_with("--") and not given.add(argument) {
      fail cli.invalid("promotion-odds", "{system.unquoted_line(argument)} was given twice")
    }
  }

  options
}

// The ways that a run can fail. Each one holds the message for the user.
type Failure = bad_input(Text) | read_failed(Text) | write_failed(Text)

fn read_text(file: cli.FileOrDash, description: Str) -> Text {
  bytes = io.reader_or_stdin(file.path()).read_all() catch e { fail Failure.read_failed("{e}") }
  bytes.into_text() else fail Failure.bad_input("{description} isn't UTF-8 text")
}

fn read_matches(file: cli.FileOrDash, walkover_goals: Goals) -> League {
  text = read_text(file, "the file")
  match_file.parse(text, walkover_goals) catch e {
    fail Failure.bad_input(match e {
      match_file.BadRow(row) => "line {row.line}: {row.problem.message()}"
      sheet.StrayQuote(quote) => "line {quote.line}: {sheet.stray_quote_message}"
      csv.ParseError(reason) => "{reason}"
      csv.RecordError(reason) => "{reason}"
    })
  }
}

fn read_rulings(file: cli.FileOrDash, edit clubs: [Club]) {
  text = read_text(file, "the rulings file")
  rulings.apply(text, edit clubs) catch e {
    fail Failure.bad_input(match e {
      rulings.BadRow(row) => "rulings line {row.line}: {row.problem.message}"
      sheet.StrayQuote(quote) => "rulings line {quote.line}: {sheet.stray_quote_message}"
      csv.ParseError(reason) => "rulings line {reason.line}: {reason.kind.message()}"
    })
  }
}

fn read_season(options: Options) -> League {
  var season = read_matches(options.file, options.walkover_goals)
  if season.clubs.is_empty() { fail Failure.bad_input("the file has no matches") }
  if options.rulings is some(file) { read_rulings(file, edit season.clubs) }
  season
}

fn check_promotions(promoted: Count, clubs: [Club]) {
  eligible = clubs.count(club => not club.is_barred)
  if promoted <= eligible { return }

  fail Failure.bad_input(
    if promoted > clubs.size {
      "{promoted} can't go up from {clubs.size} clubs"
    } else {
      "{promoted} can't go up with {clubs.size - eligible} of the {clubs.size} clubs barred"
    }
  )
}

fn club_named(season: League, name: Str) -> Size {
  Roster.of(season.clubs).find(name)
    else fail Failure.bad_input("the club \"{name}\" isn't in any match; check its spelling")
}

spec fn can_fill(season: League, plan: Plan) -> Bool {
  plan.promoted <= season.clubs.count(club => not club.is_barred)
}

fn simulate(season: League, plan: Plan, is_plain: Bool) -> Counts {
  proved require can_fill(season, plan)

  odds = simulation.match_odds(season)
  if is_plain {
    plain.simulate(season, odds, plan)
  } else {
    batch.simulate(season, odds, plan, cores.count())
  }
}

// `club` is the one that --club names.
fn chosen_output(
  options: Options,
  club: Size?,
  season: League,
  plan: Plan,
  take counts: Counts,
) -> Text {
  if options.counts { return counts_file.text(season, counts) }

  forecast = Forecast(season, plan, counts)
  if club is some(number) {
    report.message(forecast, number)
  } else {
    report.text(forecast, options.matches)
  }
}

fn print(output: Str) {
  io.with_stdout(printer => printer(output)) catch e {
    fail Failure.write_failed("the output is incomplete: {e.text()}")
  }
}

fn run(options: Options) {
  // Or else the scripts would compare the vector version with itself.
  claim if options.plain { batch.simulate never called }

  // With fewer clubs that may go up, a season couldn't promote the allowed number.
  claim before plain.simulate(simulated, _, asked) { can_fill(simulated, asked) }
  claim before batch.simulate(season: simulated, plan: asked) { can_fill(simulated, asked) }

  season = read_season(options)
  check_promotions(options.promoted, season.clubs)
  club = options.club.map(name => club_named(season, name))

  plan = Plan { seasons: options.seasons, seed: options.seed, promoted: options.promoted }
  counts = simulate(season, plan, options.plain)
  print(chosen_output(options, club, season, plan, counts))
}

// Prints the message on standard error, with any control characters escaped, and returns the code.
fn report_error(exit_code: u8, message: Str) -> u8 {
  io.report(exit_code, "promotion-odds: {system.unquoted_line(message)}")
}

fn main() -> u8 {
  options = read_options() catch e { return cli.report(e) }
  run(options) catch failure {
    return match failure {
      :bad_input(message) => report_error(1, message)
      :read_failed(message) => report_error(2, message)
      :write_failed(message) => report_error(3, message)
    }
  }

  0
}
