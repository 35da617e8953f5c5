// The random numbers of a batch. Each lane is the `Dice` of one season.
import random
import cpu/simd512
import ./dice { Dice }
import ./rows { lanes }

pub type Rolls = [u32; lanes]

pub data LaneDice { a: Rolls, b: Rolls, c: Rolls, d: Rolls }

pub spec fn LaneDice.lane(self, k: Int) -> Dice {
  require 0 <= k < lanes

  Dice { a: @a[k], b: @b[k], c: @c[k], d: @d[k] }
}

spec fn split(start: u64, end: u64) -> Dice {
  Dice { a: u32.wrap(start), b: u32(start >> 32), c: u32.wrap(end), d: u32(end >> 32) }
}

pub simd fn LaneDice.for_seasons(seed: Int, first: Int) -> LaneDice {
  claim every k in 0..lanes { result.lane(k) == Dice.for_season(seed, first +% k) }

  simd512.enable()

  var a: Rolls = [0; lanes], b: Rolls = [0; lanes], c: Rolls = [0; lanes], d: Rolls = [0; lanes]
  for row in 0..lanes / 16 {
    invariant every k in 0..16 * row {
      Dice { a: a[k], b: b[k], c: c[k], d: d[k] } == Dice.for_season(seed, first +% k)
    }

    var starts = [u64(0); 16], ends = [u64(0); 16]
    for k in 0..16 {
      invariant every j in 0..k {
        split(starts[j], ends[j]) == Dice.for_season(seed, first +% (16 * row + j))
      }

      // Only a lane that isn't in use can pass the largest Int.
      var source = random.stream(seed, first +% (16 * row + k))
      starts[k] = source.next()
      ends[k] = source.next()
    }

    for k in 0..16 {
      (a[16 * row + k], b[16 * row + k]) = (u32.wrap(starts[k]), u32(starts[k] >> 32))
      (c[16 * row + k], d[16 * row + k]) = (u32.wrap(ends[k]), u32(ends[k] >> 32))
    }
  }

  LaneDice { a, b, c, d }
}

proof fn one_step(dice: Dice) {
  spec c = dice.c ^ dice.a
  spec d = dice.d ^ dice.b
  claim dice.face() == (dice.a +% dice.d).rotate_left(7) +% dice.a
  claim dice.next()
    == Dice { a: dice.a ^ d, b: dice.b ^ c, c: c ^ (dice.b <<% 9), d: d.rotate_left(11) }
}

pub inline fn LaneDice.roll(edit self) -> Rolls {
  claim every k in 0..lanes {
    result[k] == (old self).lane(k).face() and @lane(k) == (old self).lane(k).next()
  }

  var rolls: Rolls = [0; lanes]
  for k in 0..lanes {
    proof one_step(@lane(k))
    (a, b) = (@a[k], @b[k])
    (c, d) = (@c[k] ^ a, @d[k] ^ b)
    rolls[k] = (a +% @d[k]).rotate_left(7) +% a
    @a[k] = a ^ d
    @b[k] = b ^ c
    @c[k] = c ^ (b <<% 9)
    @d[k] = d.rotate_left(11)
  }

  rolls
}
