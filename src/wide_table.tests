import ./helpers { random_league, side_odds }
import ./poisson { GoalOdds }
import ./simulation { MatchOdds }

test "clubs that are level even on lots still get their own places" {
  var lines = List.filled(3, Line.starting_at(Standing {}))

  // These dice only ever roll 0.
  var dice = LaneDice { a: [0; lanes], b: [0; lanes], c: [0; lanes], d: [0; lanes] }
  rank(edit lines, edit dice)
  for club, line in lines { expect line.place.all(place => Int(place) == club) }
}

test "in every lane, each club gets its own place and keeps what it has earned" (seed: u32) {
  season = random_league(seed)
  current = standings.tally(season.clubs.size, season.played)
  var lines = current.map(Line.starting_at), dice = LaneDice.for_seasons(seed, 0)
  var wins = List.filled(2 * season.remaining.size, Seasons(0)), recent = Recent()
  odds = side_odds(simulation.match_odds(season))
  play_out(edit lines, season.remaining, odds, edit dice, edit recent, edit wins)
  rank(edit lines, edit dice)

  for k in 0..lanes {
    expect lines.map(line => Int(line.place[k])).sorted() == List.filled_by(lines.size, at => at)
    for club, line in lines {
      expect line.points[k] >= current[club].points and line.scored[k] >= current[club].scored
    }
  }
}

test "the most goals that a league can have still settle a tie" {
  // Club 0 wins its last match 99-0, which takes it level with club 2 on points.
  most = league.max_goals * (league.max_matches - 1)
  start = [Standing { scored: most }, Standing { conceded: most }, Standing { points: 3 }]
  rout = MatchOdds { home: GoalOdds.with_mean(500.0), away: GoalOdds.with_mean(0.0) }
  var lines = start.map(Line.starting_at), dice = LaneDice.for_seasons(1, 0)
  var wins = List.filled(2, Seasons(0)), recent = Recent()
  fixtures = [Fixture { home: 0, away: 1 }]
  play_out(edit lines, fixtures, side_odds([rout]), edit dice, edit recent, edit wins)
  rank(edit lines, edit dice)

  expect lines.map(line => line.difference[0]) == [2_147_483_646, -2_147_483_646, 0]
  expect lines.map(line => line.place[0]) == [0, 2, 1]
}
