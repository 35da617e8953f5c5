// The random numbers of one simulated season.
//
// Each season has a generator of its own, so its scores don't depend on which lane or core plays
// it. The generator is xoshiro128++, since it needs only 32-bit adds, shifts and xors.
import random

pub data Dice { a: u32, b: u32, c: u32, d: u32 }

pub fn Dice.for_season(seed: Int, season: Int) -> Dice {
  var source = random.stream(seed, season)
  first = source.next()
  second = source.next()
  Dice { a: u32.wrap(first), b: u32(first >> 32), c: u32.wrap(second), d: u32(second >> 32) }
}

// What the dice roll next.
pub spec fn Dice.face(self) -> u32 {
  opaque
  (@a +% @d).rotate_left(7) +% @a
}

// The dice after one roll.
pub spec fn Dice.next(self) -> Dice {
  opaque
  Dice { a: @a ^ @b ^ @d, b: @a ^ @b ^ @c, c: @a ^ @c ^ (@b <<% 9), d: (@b ^ @d).rotate_left(11) }
}

pub spec fn Dice.after(self, rolls: Int) -> Dice {
  if rolls <= 0 { self } else { @after(rolls - 1).next() }
}

// What `a` was before the last roll.
pub spec fn Dice.last_a(self) -> u32 {
  opaque
  @a ^ @d.rotate_right(11)
}

// A roll, given `a` and what it was before the last roll.
pub spec fn face_from(last_a: u32, a: u32) -> u32 {
  opaque
  (a +% (a ^ last_a).rotate_left(11)).rotate_left(7) +% a
}

pub proof fn a_leaves_a_trail(dice: Dice) {
  claim dice.next().last_a() == dice.a
  claim face_from(dice.last_a(), dice.a) == dice.face()

  prove (dice.a ^ dice.last_a()).rotate_left(11) == dice.d
}

pub fn Dice.roll(edit self) -> u32 {
  claim result == (old self).face() and self == (old self).next()

  rolled = (@a +% @d).rotate_left(7) +% @a
  shifted = @b <<% 9
  @c ^= @a
  @d ^= @b
  @b ^= @c
  @a ^= @d
  @c ^= shifted
  @d = @d.rotate_left(11)
  rolled
}
