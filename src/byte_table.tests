import random
import ./wide_table

// Returns the places of two clubs after their last match, or none if their counts don't fit.
fn places_after(start: [Standing], home_goals: u8, away_goals: u8) -> List<u8>? {
  var narrow = try ByteTable.starting_at(start, [[0], [1]])
  var wins = List.filled(2, Seasons(0)), dice = LaneDice.for_seasons(1, 0)
  if not narrow.add_up([[home_goals; lanes], [away_goals; lanes]], edit wins) { return none }

  narrow.rank(edit dice)
  narrow.lines.map(line => line.place[0])
}

test "a count that reaches the top of its byte is left to the wide table" {
  other = Standing {}
  expect places_after([Standing { points: 252 }, other], 1, 0) == [0, 1]
  expect places_after([Standing { points: 253 }, other], 1, 0) is none
  expect places_after([Standing { scored: 200, conceded: 200 }, other], 54, 0) == [0, 1]
  expect places_after([Standing { scored: 200, conceded: 200 }, other], each(55, 99), 0) is none
  expect places_after([Standing { scored: 200, conceded: 200 }, other], 0, 54) == [1, 0]
  expect places_after([Standing { scored: 200, conceded: 200 }, other], 0, each(55, 99)) is none
  expect places_after([Standing { scored: 100 }, other], 26, 0) == [0, 1]
  expect places_after([Standing { scored: 100 }, other], each(27, 99), 0) is none
  expect places_after([Standing { conceded: 100 }, other], 0, 27) == [1, 0]
  expect places_after([Standing { conceded: 100 }, other], 0, each(28, 99)) is none
  expect places_after([Standing { scored: 256, conceded: 256 }, other], 0, 0) is none
}

test "the places are the wide table's, even for clubs that are level on lots" (seed: u32) {
  // These make ties common, and gaps that are too wide for a signed byte.
  var rng = random.new(seed)
  start = List.filled_by(6, _ => {
    scored = [0, 120, 240][rng.below(3)]
    conceded = (scored + [-120, 0, 120][rng.below(3)]).clamp(0, 240)
    Standing { points: [0, 250][rng.below(2)], scored, conceded }
  })

  sides: List<List<Side>> = [[0], [1], [2], [3], [], []]
  var goals = List<GoalRow>.filled(4, [0; lanes])
  for edit row in goals {
    for edit scored in row { scored = u8(rng.below(2)) }
  }

  // The second dice only ever roll 0.
  stuck = LaneDice { a: [0; lanes], b: [0; lanes], c: [0; lanes], d: [0; lanes] }
  for dice in [LaneDice.for_seasons(seed, 0), stuck] {
    var narrow = ByteTable.starting_at(start, sides) else panic("these fit")
    var wins = List.filled(4, Seasons(0)), narrow_dice = copy dice
    expect narrow.add_up(goals, edit wins)
    narrow.rank(edit narrow_dice)

    var wide = List<wide_table.Line>()
    var wide_wins = List.filled(4, Seasons(0))
    var wide_dice = copy dice
    for club, standing in start {
      wide.push(wide_table.final_line(standing, sides[club], goals, edit wide_wins))
    }

    wide_table.rank(edit wide, edit wide_dice)
    expect wins == wide_wins
    for club, line in narrow.lines {
      for k in 0..lanes { expect i32(line.place[k]) == wide[club].place[k] }
    }
  }
}
