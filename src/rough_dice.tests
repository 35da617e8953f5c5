test "a rough roll is a little below the real one, which its marks give exactly" (seed: Int) {
  var exact = LaneDice.for_seasons(seed, 0)
  var even = from_exact(exact, 0), odd = from_exact(exact, 1), earlier = earlier_mark(even, odd)
  for _ in 0..10 {
    own = mark(even, odd)
    rough = [roll(edit even), roll(edit odd)]
    for lane, real in exact.roll() {
      error = (Int(real >> 18) - Int(rough[lane % 2][lane / 2])).floor_mod(1 << rough_bits)
      expect error <= max_error
      expect exact_roll(earlier, own, lane) == real
    }

    expect to_exact(even, odd) == exact
    earlier = own
  }
}
