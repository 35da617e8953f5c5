import random
import ./helpers { side_odds }
import ./poisson { GoalOdds }
import ./simulation { MatchOdds }
import ./wide_table

// Returns the places of two clubs after their last match, or none if their counts don't fit.
fn places_after(start: [Standing], home_goals: u8, away_goals: u8) -> List<u8>? {
  var narrow = try ByteTable.of(start, [Fixture { home: 0, away: 1 }])
  narrow.restart()
  narrow.sums[0].add([home_goals; lanes], [away_goals; lanes])
  narrow.sums[1].add([away_goals; lanes], [home_goals; lanes])
  if not narrow.make_lines() { return none }

  var dice = LaneDice.for_seasons(1, 0)
  narrow.rank(edit dice)
  narrow.lines.map(line => line.place[0])
}

test "a count that reaches the top of its byte is left to the wide table" {
  other = Standing {}
  expect places_after([Standing { points: 252 }, other], 1, 0) == [0, 1]
  expect places_after([Standing { points: 253 }, other], 1, 0) is none
  expect places_after([Standing { scored: 200, conceded: 200 }, other], 54, 0) == [0, 1]
  expect places_after([Standing { scored: 200, conceded: 200 }, other], each(55, 99), 0) is none
  expect places_after([Standing { scored: 200, conceded: 200 }, other], 0, 54) == [1, 0]
  expect places_after([Standing { scored: 200, conceded: 200 }, other], 0, each(55, 99)) is none
  expect places_after([Standing { scored: 100 }, other], 26, 0) == [0, 1]
  expect places_after([Standing { scored: 100 }, other], each(27, 99), 0) is none
  expect places_after([Standing { conceded: 100 }, other], 0, 27) == [1, 0]
  expect places_after([Standing { conceded: 100 }, other], 0, each(28, 99)) is none
  expect places_after([Standing { scored: 256, conceded: 256 }, other], 0, 0) is none
}

test "the places are the wide table's, even for clubs that are level on lots" (seed: u32) {
  // These make ties common, and gaps that are too wide for a signed byte.
  var rng = random.new(seed)
  start = List.filled_by(6, _ => {
    scored = [0, 115, 230][rng.below(3)]
    conceded = (scored + [-115, 0, 115][rng.below(3)]).clamp(0, 230)
    Standing { points: [0, 250][rng.below(2)], scored, conceded }
  })

  fixtures = [Fixture { home: 0, away: 1 }, Fixture { home: 2, away: 3 }]
  low_scoring = GoalOdds.with_mean(0.3)
  odds = side_odds(List.filled(2, MatchOdds { home: low_scoring, away: low_scoring }))

  // The second dice only ever roll 0.
  stuck = LaneDice { a: [0; lanes], b: [0; lanes], c: [0; lanes], d: [0; lanes] }
  for dice in [LaneDice.for_seasons(seed, 0), stuck] {
    var narrow = ByteTable.of(start, fixtures) else panic("these fit")
    var wins = List.filled(4, Seasons(0)), narrow_dice = copy dice, recent = Recent()
    expect narrow.play_out(odds, edit narrow_dice, edit recent, edit wins)
    narrow.rank(edit narrow_dice)

    var wide = start.map(wide_table.Line.starting_at)
    var wide_wins = List.filled(4, Seasons(0)), wide_dice = copy dice
    wide_table.play_out(edit wide, fixtures, odds, edit wide_dice, edit recent, edit wide_wins)
    wide_table.rank(edit wide, edit wide_dice)
    expect wins == wide_wins
    for club, line in narrow.lines {
      for k in 0..lanes { expect i32(line.place[k]) == wide[club].place[k] }
    }
  }
}
