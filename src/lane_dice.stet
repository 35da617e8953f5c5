// The random numbers of a batch. Each lane is the `Dice` of one season.
import random
import cpu/simd512
import ./rows { lanes }

pub type Rolls = [u32; lanes]

pub data LaneDice { a: Rolls, b: Rolls, c: Rolls, d: Rolls }

pub simd fn LaneDice.for_seasons(seed: Int, first: Int) -> LaneDice {
  simd512.enable()

  var a: Rolls = [0; lanes], b: Rolls = [0; lanes], c: Rolls = [0; lanes], d: Rolls = [0; lanes]
  for row in 0..lanes / 16 {
    var starts = [u64(0); 16], ends = [u64(0); 16]
    for k in 0..16 {
      // Only a lane that isn't in use can pass the largest Int.
      var source = random.stream(seed, first +% (16 * row + k))
      starts[k] = source.next()
      ends[k] = source.next()
    }

    for k in 0..16 {
      (a[16 * row + k], b[16 * row + k]) = (u32.wrap(starts[k]), u32(starts[k] >> 32))
      (c[16 * row + k], d[16 * row + k]) = (u32.wrap(ends[k]), u32(ends[k] >> 32))
    }
  }

  LaneDice { a, b, c, d }
}

pub inline fn LaneDice.roll(edit self) -> Rolls {
  var rolls: Rolls = [0; lanes]
  for k in 0..lanes {
    (a, b) = (@a[k], @b[k])
    (c, d) = (@c[k] ^ a, @d[k] ^ b)
    rolls[k] = (a +% @d[k]).rotate_left(7) +% a
    @a[k] = a ^ d
    @b[k] = b ^ c
    @c[k] = c ^ (b <<% 9)
    @d[k] = d.rotate_left(11)
  }

  rolls
}
