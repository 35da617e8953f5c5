// Counts the places, promotions and outcomes in batches of seasons.
//
// Most of the work is counting each side's wins in the seasons in which each club went up. A side
// is one club in one remaining match: side `2 * m` is at home in match `m`, and the next is away.
//
// Batches wait in a block, cut into groups of 16 seasons, so that a club's totals stay in
// registers for a whole block, and it can skip each group in which it never went up.
import masks
import cpu/simd512
import ./league { League }
import ./rows { Seasons, lanes }
import ./simulation { ByOutcome, Counts }

const group_size = 16
const groups_per_batch = lanes / group_size
const batches_per_block = 8
const groups_per_block = groups_per_batch * batches_per_block

// A set of a group's seasons.
type Group = u16

// A set of a block's seasons.
type Block = [Group; groups_per_block]

// Sides are counted this many at a time, which takes 12 of AVX-512's registers.
const strip_size = 384

// Places are counted this many at a time.
const band_size = 8

// A Counter's totals have 32 bits, so it mustn't be given more batches than this.
pub const max_batches = Int(u32.max_value()) / lanes

// A set of seasons in which wins are counted.
data Selection { waiting: Block, seasons: Int, wins: List<[u32; strip_size]> }

pub type Counter {
  promoted: Size,
  waiting_batches: Int where 0 <= it < batches_per_block = 0,

  // For each strip and then each group, the seasons that each side won.
  waiting_wins: List<[Group; strip_size]>,

  // Each club's promotions, and then all seasons.
  selections: List<Selection>,

  // For each club, the number of seasons in which it took each place.
  places: List<List<[u64; band_size]>>,
}

// Returns the size that a list of wins needs, which is a whole number of strips.
pub fn padded_sides(season: League) -> Size { (2 * season.remaining.size).round_up(strip_size) }

pub fn Counter.new(season: League, promoted: Size) -> Counter {
  clubs = season.clubs.size
  strips = padded_sides(season) / strip_size
  Counter {
    promoted,
    waiting_wins: List.filled(strips * groups_per_block, [0; strip_size]),
    selections: List.filled_by(clubs + 1, _ => Selection {
      waiting: [0; groups_per_block],
      seasons: 0,
      wins: List.filled(strips, [0; strip_size]),
    }),
    places: List.filled(clubs, List.filled(clubs.ceil_div(band_size), [0; band_size])),
  }
}

inline fn Selection.add(edit self, seasons: Seasons, batch: Int) {
  require 0 <= batch < batches_per_block

  @seasons += seasons.count_ones()
  for group in 0..groups_per_batch {
    @waiting[groups_per_batch * batch + group] = Group.wrap(seasons >> (group_size * group))
  }
}

// Counts the wins in the waiting seasons. No sum wraps: a block has only 512 seasons, and
// `max_batches` limits the totals.
simd fn Selection.flush(edit self, wins: [[Group; strip_size]]) {
  simd512.enable()

  occupied = u64(masks.bitmask_x32(group => @waiting[group] != 0))
  if occupied == 0 { return }

  for strip, edit totals in @wins {
    groups = wins[strip * groups_per_block..(strip + 1) * groups_per_block]
    var sums = [[u16(0); 32]; strip_size / 32], left = occupied
    while left != 0 {
      group = masks.first_set_bit(left)
      left = masks.clear_first_set_bit(left)
      selected = @waiting[group]
      for row in 0..strip_size / 32 {
        for k in 0..32 {
          sums[row][k] = sums[row][k] +% u16((groups[group][32 * row + k] & selected).count_ones())
        }
      }
    }

    for row in 0..strip_size / 32 {
      for k in 0..16 {
        (first, second) = (32 * row + k, 32 * row + 16 + k)
        totals[first] = totals[first] +% u32(sums[row][2 * k])
        totals[second] = totals[second] +% u32(sums[row][2 * k + 1])
      }
    }
  }

  @waiting = [0; groups_per_block]
}

fn Counter.flush(edit self) {
  for edit selection in @selections { selection.flush(@waiting_wins) }
  @waiting_batches = 0
}

// In each row of 32 sides, the first 16 go to the even lanes and the rest to the odd ones. That
// takes far fewer shuffles than keeping their order, and `Selection.flush` undoes it for free.
inline fn cut_into_groups(wins: [Seasons], edit groups: [[Group; strip_size]]) {
  require wins.size == strip_size, groups.size == groups_per_batch

  for row in 0..strip_size / 32 {
    for half in 0..2 {
      var first = [u32(0); 16], second = [u32(0); 16]
      for k in 0..16 {
        first[k] = u32.wrap(wins[32 * row + k] >> (32 * half))
        second[k] = u32.wrap(wins[32 * row + 16 + k] >> (32 * half))
      }

      for quarter in 0..2 {
        edit group = groups[2 * half + quarter]
        for k in 0..16 {
          group[32 * row + 2 * k] = Group.wrap(first[k] >> (group_size * quarter))
          group[32 * row + 2 * k + 1] = Group.wrap(second[k] >> (group_size * quarter))
        }
      }
    }
  }
}

// Counts a club's place in each season of this batch. The last batch may not have all `in_use`.
pub inline fn Counter.add_places(edit self, club: Size, places: [i32; lanes], in_use: Seasons) {
  edit bands = @places[club]
  for lane, place in places {
    bands[Size(place) / band_size][Size(place) % band_size] += (in_use >> lane) & 1
  }

  promoted = i32(@promoted)
  went_up = masks.bitmask_x64(k => places[k] < promoted) & in_use
  @selections[club].add(went_up, @waiting_batches)
}

// For each position in a band, all seasons if the position lacks this bit, and otherwise none.
fn lacking(bit: Int) -> [Seasons; band_size] {
  var seasons: [Seasons; band_size] = [0; band_size]
  for k in 0..band_size {
    seasons[k] = if k & bit == 0 { Seasons.max_value() } else { 0 }
  }

  seasons
}

const lacks = [lacking(1), lacking(2), lacking(4)]

// Does the same for places in bytes. A place's low three bits are its position in its band, so
// three masks sort the seasons by position for all the bands.
pub inline fn Counter.add_byte_places(edit self, club: Size, places: [u8; lanes], in_use: Seasons) {
  var at_position = [in_use; band_size]
  for bit in 0..3 {
    has_bit = masks.bitmask_x64(k => places[k] & (1 << bit) != 0)
    for k in 0..band_size { at_position[k] &= has_bit ^ lacks[bit][k] }
  }

  var bands = [u8(0); lanes]
  for k in 0..lanes { bands[k] = places[k] / band_size }
  for number, edit totals in @places[club] {
    band = u8(number)
    in_band = masks.bitmask_x64(k => bands[k] == band)
    for k in 0..band_size {
      totals[k] = totals[k] +% u64((at_position[k] & in_band).count_ones())
    }
  }

  promoted = u8(@promoted)
  went_up = masks.bitmask_x64(k => places[k] < promoted) & in_use
  @selections[club].add(went_up, @waiting_batches)
}

// Ends a batch whose places have all been added. `wins` has the seasons that each side won.
pub simd fn Counter.end_batch(edit self, wins: [Seasons], in_use: Seasons) {
  simd512.enable()

  batch = @waiting_batches
  for strip in 0..@waiting_wins.size / groups_per_block {
    first = strip * groups_per_block + batch * groups_per_batch
    cut_into_groups(
      wins[strip * strip_size..(strip + 1) * strip_size],
      edit @waiting_wins[first..first + groups_per_batch],
    )
  }

  @selections[@places.size].add(in_use, batch)
  if batch + 1 == batches_per_block { @flush() } else { @waiting_batches += 1 }
}

fn Selection.add_outcomes_to(self, edit totals: [ByOutcome]) {
  for at, edit by_outcome in totals {
    (strip, side) = (2 * at / strip_size, 2 * at % strip_size)
    (home, away) = (Int(@wins[strip][side]), Int(@wins[strip][side + 1]))
    by_outcome[0] += home
    by_outcome[1] += @seasons - home - away
    by_outcome[2] += away
  }
}

// Adds all that has been counted to `counts`.
pub fn Counter.finish(take self, edit counts: Counts) {
  @flush()
  @selections[counts.clubs.size].add_outcomes_to(edit counts.outcomes)
  for number, edit club in counts.clubs {
    club.promotions += @selections[number].seasons
    @selections[number].add_outcomes_to(edit club.promotions_with)
    for place, edit seasons in club.places {
      seasons += Int(@places[number][place / band_size][place % band_size])
    }
  }
}
