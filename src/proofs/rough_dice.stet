// Why rough dice keep in step with real ones, one lane at a time.
part of rough_dice

// One lane of a `RoughDice`.
spec data Column {
  a_high: u16,
  a_low: u16,
  b_high: u16,
  b_low: u16,
  next_high: u16,
  next_low: u16,
  turn_high: u16,
  turn_low: u16,
}

spec fn column(rough: RoughDice, k: Int) -> Column {
  require 0 <= k < half

  Column {
    a_high: rough[a][k],
    a_low: rough[a + 1][k],
    b_high: rough[b][k],
    b_low: rough[b + 1][k],
    next_high: rough[next_b][k],
    next_low: rough[next_b + 1][k],
    turn_high: rough[turn][k],
    turn_low: rough[turn + 1][k],
  }
}

spec fn Column.dice(self) -> Dice {
  (own_a, own_b) = (whole(@a_high, @a_low), whole(@b_high, @b_low))
  c = whole(@next_high, @next_low) ^ own_a ^ own_b
  Dice { a: own_a, b: own_b, c, d: whole(@turn_high, @turn_low).rotate_left(11) }
}

spec fn Column.rough_roll(self) -> u16 {
  shifted(@a_high, @a_low, 5) +% @turn_low +% (@a_high >> 2)
}

spec fn Column.next(self) -> Column {
  turn_high = shifted(@turn_high, @turn_low, 11) ^ @b_high
  turn_low = shifted(@turn_low, @turn_high, 11) ^ @b_low
  (a_high, a_low) = (@a_high ^ turn_high, @a_low ^ turn_low)
  Column {
    a_high,
    a_low,
    b_high: @next_high,
    b_low: @next_low,
    next_high: a_high ^ @b_high ^ shifted(@b_high, @b_low, 9),
    next_low: a_low ^ @b_low ^ (@b_low <<% 9),
    turn_high,
    turn_low,
  }
}

spec fn Column.without_b(self) -> Column { Column { ..self, b_high: 0, b_low: 0 } }

proof fn keeps_in_step(own: Column) {
  claim own.next().dice() == own.dice().next()
  claim is_near(own.rough_roll(), own.dice().face())

  real = own.dice()
  face = (real.a +% real.d).rotate_left(7) +% real.a
  prove (u16(face >> 18) -% own.rough_roll()) & 0x3fff <= max_error by bits
  prove own.next().dice().a == real.a ^ real.b ^ real.d by bits
  prove own.next().dice().b == real.a ^ real.b ^ real.c by bits
  prove own.next().dice().c == real.a ^ real.c ^ (real.b <<% 9) by bits
}

spec fn is_split(rough: RoughDice, words: [Rolls; 4], parity: Int, word: Int, end: Int) -> Bool {
  require 0 <= parity <= 1, 0 <= word < 4, end <= half

  every k in 0..end {
    whole(rough[2 * word][k], rough[2 * word + 1][k]) == words[word][2 * k + parity]
  }
}
