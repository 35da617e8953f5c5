import ./helpers { random_league }
import ./scores
import ./simulation

test "clubs that are level even on lots still get their own places" {
  var no_wins = List<Seasons>()
  var lines = List.filled(3, final_line(Standing {}, [], [], edit no_wins))

  // These dice only ever roll 0.
  var dice = LaneDice { a: [0; lanes], b: [0; lanes], c: [0; lanes], d: [0; lanes] }
  rank(edit lines, edit dice)
  for club, line in lines { expect line.place.all(place => Int(place) == club) }
}

test "in every lane, each club gets its own place and keeps what it has earned" (seed: u32) {
  season = random_league(seed)
  current = standings.tally(season.clubs.size, season.played)
  var dice = LaneDice.for_seasons(seed, 0)
  var goals = List<GoalRow>.filled(2 * season.remaining.size, [0; lanes])
  var wins = List.filled(goals.size, Seasons(0)), lines = List<Line>()
  var scratch = scores.Scratch()
  scores.draw(
    scores.SideOdds.of(simulation.match_odds(season)),
    edit dice,
    edit scratch,
    edit goals,
  )
  for club, sides in rows.sides_by_club(season) {
    lines.push(final_line(current[club], sides, goals, edit wins))
  }

  rank(edit lines, edit dice)

  for k in 0..lanes {
    expect lines.map(line => Int(line.place[k])).sorted() == List.filled_by(lines.size, at => at)
    for club, line in lines {
      expect line.points[k] >= current[club].points and line.scored[k] >= current[club].scored
    }
  }
}
