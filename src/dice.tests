test "the rolls are those of the reference xoshiro128++" {
  var dice = Dice { a: 1, b: 2, c: 3, d: 4 }
  for expected in [641, 1573767, 3222811527, 3517856514, 836907274, 4247214768] {
    expect Int(dice.roll()) == expected
  }
}

test "nearby seeds share no seasons" {
  var seen = Set<u32>()
  for seed in 0..10 {
    for season in 0..10 { expect seen.add(Dice.for_season(seed, season).a) }
  }
}
