// A faster form of `LaneDice`, which only works out about the top 14 bits of each roll.
//
// That settles nearly every score, and a 16-bit lane is enough for it. So each word of the state is
// kept as two rows, one for its high 16 bits and one for its low 16. The state passes through the
// same values as `Dice`'s, and leaves a trail from which any roll can be had exactly.
import ./dice { Dice, face_from }
import ./lane_dice { LaneDice, Rolls }
import ./rows { lanes }

part proofs/rough_dice

// Half of a batch: its even lanes, or its odd ones.
pub const half = lanes / 2

pub type HalfRow = [u16; half]

pub spec fn in_lane(even: HalfRow, odd: HalfRow, lane: Int) -> u16 {
  require 0 <= lane < lanes

  if lane % 2 == 0 { even[lane / 2] } else { odd[lane / 2] }
}

// The low 14 bits of a rough roll are the real roll's top 14 bits, less 0 to `max_error`, modulo
// 2^14. The bits above them mean nothing.
pub const rough_bits = 14
pub const max_error = 2

pub spec fn is_near(rough: u16, real: u32) -> Bool {
  opaque
  (u16(real >> (32 - rough_bits)) -% rough) & ((1 << rough_bits) - 1) <= max_error
}

// The dice of half a batch. These are four words, each as its high row and then its low row. It's
// an array since a record wouldn't stay in registers.
//
// - `a` and `b` are `Dice`'s.
// - `turn` is `Dice`'s `d` before it's rotated, and is also what `a` was last xored with.
// - `next_b` is the next `b`. It stands in for `c`, which saves an operation in each step.
pub type RoughDice = [HalfRow; 8]

const a = 0
const b = 2
const next_b = 4
const turn = 6

spec fn whole(high: u16, low: u16) -> u32 { (u32(high) << 16) | u32(low) }

// The dice that one lane of half a batch stands for.
pub spec fn dice_at(rough: RoughDice, k: Int) -> Dice {
  require 0 <= k < half

  column(rough, k).dice()
}

// The same, for one lane of a whole batch.
pub spec fn dice_in(even: RoughDice, odd: RoughDice, lane: Int) -> Dice {
  require 0 <= lane < lanes

  if lane % 2 == 0 { dice_at(even, lane / 2) } else { dice_at(odd, lane / 2) }
}

// `parity` is 0 for the even lanes, and 1 for the odd ones.
pub inline fn from_exact(dice: LaneDice, parity: Int) -> RoughDice {
  require 0 <= parity <= 1
  claim every k in 0..half { dice_at(result, k) == dice.lane(2 * k + parity) }

  var words = [dice.a, dice.b, dice.c, dice.d]
  for k in 0..lanes {
    invariant words[0] == dice.a and words[1] == dice.b
    invariant every j in 0..k {
      words[2][j] == dice.a[j] ^ dice.b[j] ^ dice.c[j] and words[3][j] == dice.d[j].rotate_right(11)
    }

    words[next_b / 2][k] = dice.a[k] ^ dice.b[k] ^ dice.c[k]
    words[turn / 2][k] = dice.d[k].rotate_right(11)
  }

  var rough: RoughDice = [[0; half]; 8]
  for word in 0..4 {
    invariant every done in 0..word { is_split(rough, words, parity, done, half) }

    for k in 0..half {
      rough[2 * word][k] = u16(words[word][2 * k + parity] >> 16)
      rough[2 * word + 1][k] = u16.wrap(words[word][2 * k + parity])
    }
  }

  // The first two words are split in every lane.
  prove is_split(rough, words, parity, 0, half) and is_split(rough, words, parity, 1, half)

  // So are the other two words.
  prove is_split(rough, words, parity, 2, half) and is_split(rough, words, parity, 3, half)

  rough
}

inline fn joined(even: RoughDice, odd: RoughDice, word: Int) -> Rolls {
  require 0 <= word <= 6
  claim every lane in 0..lanes {
    result[lane]
      == if lane % 2 == 0 {
        whole(even[word][lane / 2], even[word + 1][lane / 2])
      } else {
        whole(odd[word][lane / 2], odd[word + 1][lane / 2])
      }
  }

  var rolls: Rolls = [0; lanes]
  for k in 0..half {
    rolls[2 * k] = (u32(even[word][k]) << 16) | u32(even[word + 1][k])
    rolls[2 * k + 1] = (u32(odd[word][k]) << 16) | u32(odd[word + 1][k])
  }

  rolls
}

pub inline fn to_exact(even: RoughDice, odd: RoughDice) -> LaneDice {
  claim every lane in 0..lanes { result.lane(lane) == dice_in(even, odd, lane) }

  (all_a, all_b) = (joined(even, odd, a), joined(even, odd, b))
  var c = joined(even, odd, next_b), d = joined(even, odd, turn)
  for k in 0..lanes {
    (c[k], d[k]) = (c[k] ^ all_a[k] ^ all_b[k], d[k].rotate_left(11))
  }

  LaneDice { a: all_a, b: all_b, c, d }
}

// Returns the high 16 bits of a word after it's shifted left.
pub inline fn shifted(high: u16, low: u16, by: Int) -> u16 {
  require 0 < by < 16

  (high <<% by) | (low >> (16 - by))
}

// A real roll is `(a + d).rotate_left(7) + a`. Its top 14 bits are the sum of bits 11 to 24 of `a`
// and of `d`, bits 18 to 31 of `a`, and a carry into each addition, which is left out here.
pub inline fn roll(edit dice: RoughDice) -> HalfRow {
  claim every k in 0..half {
    is_near(result[k], dice_at(old dice, k).face())
      and dice_at(dice, k) == dice_at(old dice, k).next()
  }

  var rolls: HalfRow = [0; half], next: RoughDice = [[0; half]; 8]
  for k in 0..half {
    invariant every j in 0..k {
      rolls[j] == column(dice, j).rough_roll()
        and column(next, j).without_b() == column(dice, j).next().without_b()
    }

    (a_high, a_low) = (dice[a][k], dice[a + 1][k])
    (b_high, b_low) = (dice[b][k], dice[b + 1][k])
    (turn_high, turn_low) = (dice[turn][k], dice[turn + 1][k])
    rolls[k] = shifted(a_high, a_low, 5) +% turn_low +% (a_high >> 2)

    next[turn][k] = shifted(turn_high, turn_low, 11) ^ b_high
    next[turn + 1][k] = shifted(turn_low, turn_high, 11) ^ b_low
    next[a][k] = a_high ^ next[turn][k]
    next[a + 1][k] = a_low ^ next[turn + 1][k]
    next[next_b][k] = next[a][k] ^ b_high ^ shifted(b_high, b_low, 9)
    next[next_b + 1][k] = next[a + 1][k] ^ b_low ^ (b_low <<% 9)
  }

  next[b] = dice[next_b]
  next[b + 1] = dice[next_b + 1]
  prove every k in 0..half { column(next, k) == column(dice, k).next() }
  prove every k in 0..half {
    is_near(rolls[k], dice_at(dice, k).face()) and dice_at(next, k) == dice_at(dice, k).next()
  } by {
    keeps_in_step(column(dice, k))
  }

  dice = next
  rolls
}

// The word `a` of a whole batch, just before a roll: the even lanes' high row, the odd lanes' high
// row, and then their low rows.
pub type Mark = [HalfRow; 4]

pub spec fn marked(from: Mark, lane: Int) -> u32 {
  require 0 <= lane < lanes

  whole(from[lane % 2][lane / 2], from[2 + lane % 2][lane / 2])
}

pub inline fn mark(even: RoughDice, odd: RoughDice) -> Mark {
  claim every lane in 0..lanes { marked(result, lane) == dice_in(even, odd, lane).a }

  [even[a], odd[a], even[a + 1], odd[a + 1]]
}

// Returns the mark that comes before these dice's own.
pub inline fn earlier_mark(even: RoughDice, odd: RoughDice) -> Mark {
  claim every lane in 0..lanes { marked(result, lane) == dice_in(even, odd, lane).last_a() }

  var earlier = mark(even, odd)
  turns = [even[turn], odd[turn], even[turn + 1], odd[turn + 1]]
  for row in 0..4 {
    for k in 0..half { earlier[row][k] ^= turns[row][k] }
  }

  earlier
}

inline fn word_in(from: Mark, lane: Int) -> u32 {
  require 0 <= lane < lanes
  claim result == marked(from, lane)

  (u32(from[lane & 1][lane >> 1]) << 16) | u32(from[2 + (lane & 1)][lane >> 1])
}

// Returns one lane's real roll, given that roll's mark and the one before it.
pub inline fn exact_roll(earlier: Mark, own: Mark, lane: Int) -> u32 {
  require 0 <= lane < lanes
  claim result == face_from(marked(earlier, lane), marked(own, lane))

  word = word_in(own, lane)
  d = (word ^ word_in(earlier, lane)).rotate_left(11)
  (word +% d).rotate_left(7) +% word
}
