import ./dice { Dice }

test "each lane rolls as its own season's dice do" (seed: Int, first: u32) {
  var all = LaneDice.for_seasons(seed, first)
  var each_own = List.filled_by(lanes, lane => Dice.for_season(seed, Int(first) + lane))
  for _ in 0..3 {
    for lane, roll in all.roll() { expect roll == each_own[lane].roll() }
  }
}
