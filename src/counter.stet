// Counts the places, promotions and outcomes in batches of seasons.
//
// Most of the work is counting each side's wins in the seasons in which each club went up. A side
// is one club in one remaining match: side `2 * m` is at home in match `m`, and the next is away.
//
// Batches wait in a block, cut into groups of 16 seasons, so that a club's totals stay in
// registers for a whole block, and it can skip each group in which it never went up.
import masks
import cpu/simd512
import ./league { League }
import ./model { Event, Run }
import ./rows { Seasons, lanes }
import ./simulation { ByOutcome, Counts }
import ./span as spans { Span }

part proofs/counter, proofs/counter_blocks, proofs/counter_places

const group_size = 16
const groups_per_batch = lanes / group_size
const batches_per_block = 8
const groups_per_block = groups_per_batch * batches_per_block

// A set of a group's seasons.
type Group = u16

// A set of a block's seasons.
type Block = [Group; groups_per_block]

// Sides are counted this many at a time, which takes 12 of AVX-512's registers.
const strip_size = 384

// Places are counted this many at a time.
const band_size = 8

// A Counter's totals have 32 bits, so it mustn't be given more batches than this.
pub const max_batches = Int(u32.max_value()) / lanes

// A set of seasons in which wins are counted.
data Selection { waiting: Block, seasons: Int, wins: List<[u32; strip_size]> }

pub type Counter {
  waiting_batches: Int where 0 <= it < batches_per_block = 0,

  // For each strip and then each group, the seasons that each side won.
  waiting_wins: List<[Group; strip_size]>,

  // Each club's promotions, and then all seasons.
  selections: List<Selection>,

  // For each club, the number of seasons in which it took each place.
  places: List<List<[u64; band_size]>>,

  pub readonly span: ProofOnly<Span>,
}

// Whether this has exactly the counts of its span, and the places of the first `added` clubs in the
// next batch.
pub spec fn Counter.is_right(self, added: Int) -> Bool {
  @has_its_shape()
    and (every club, bands in @places {
      are_places(bands, if club < added { @span.next() } else { @span }, club)
    })
    and every at, selection in @selections {
      selection.is_right(@waiting_wins, @waiting_batches, @span, @club_at(at), at < added)
    }
}

// Whether another batch can be counted, and `in_use` has its seasons.
pub spec fn Counter.can_take(self, in_use: Seasons) -> Bool {
  @span.end + lanes - @span.first <= max_batches * lanes and @span.is_set(in_use, Event {})
}

// Whether `wins` has the seasons of the next batch that each side won.
pub spec fn Counter.are_wins(self, wins: [Seasons]) -> Bool {
  wins.size == padded_sides(@span.run.season)
    and every side in 0..2 * @span.run.season.remaining.size { is_won(wins[side], @span, side) }
}

pub spec fn is_won(seasons: Seasons, span: Span, side: Int) -> Bool {
  every k in 0..lanes {
    has_bit(seasons, k) == span.run.happens(win_of(side, none), span.end + k)
  }
}

// Returns the size that a list of wins needs, which is a whole number of strips.
pub fn padded_sides(season: League) -> Size { (2 * season.remaining.size).round_up(strip_size) }

pub fn Counter.new(season: League, span: ProofOnly<Span>) -> Counter {
  proved require span.run.season == season
  proved require 0 <= span.first, span.first == span.end, span.end <= span.run.plan.seasons
  claim result.is_right(0) and result.span == span

  clubs = season.clubs.size
  strips = padded_sides(season) / strip_size
  Counter {
    waiting_wins: List.filled(strips * groups_per_block, [0; strip_size]),
    selections: List.filled_by(clubs + 1, _ => Selection {
      waiting: [0; groups_per_block],
      seasons: 0,
      wins: List.filled(strips, [0; strip_size]),
    }),
    places: List.filled(clubs, List.filled(clubs.ceil_div(band_size), [0; band_size])),
    span,
  }
}

inline fn Selection.add(edit self, seasons: Seasons, batch: Int) {
  require 0 <= batch < batches_per_block
  claim @has_added(old self, seasons, batch)

  @seasons += seasons.count_ones()
  for group in 0..groups_per_batch {
    @waiting[groups_per_batch * batch + group] = Group.wrap(seasons >> (group_size * group))
  }
}

// Counts the wins in the waiting seasons. No sum wraps: a block has only 512 seasons, and
// `max_batches` limits the totals.
simd fn Selection.flush(edit self, wins: [[Group; strip_size]]) {
  proved require wins.size == @wins.size * groups_per_block
  claim @seasons == old @seasons and @waiting == [0; groups_per_block]
  claim @wins.size == (old @wins).size
  claim every strip, totals in @wins {
    is_flushed(totals, (old @wins)[strip], old @waiting, wins, strip)
  }

  simd512.enable()

  occupied = u64(masks.bitmask_x32(group => @waiting[group] != 0))
  if occupied == 0 {
    prove every strip, totals in @wins { is_flushed(totals, totals, @waiting, wins, strip) }

    return
  }

  for strip, edit totals in @wins {
    invariant every rest in strip..@wins.size { @wins[rest] == (old @wins)[rest] }

    groups = wins[strip * groups_per_block..(strip + 1) * groups_per_block]
    var sums = [[u16(0); 32]; strip_size / 32], left = occupied
    spec var from = 0
    while left != 0 {
      invariant every group in 0..64 {
        has_bit(left, group) == (group >= from and has_bit(occupied, group))
      }

      invariant every row in 0..strip_size / 32 {
        are_sums(sums[row], @waiting, wins, strip, row, from)
      }

      group = masks.first_set_bit(left)
      proof skip_empty_groups(@waiting, wins, strip, from, group)
      spec from = group + 1
      left = masks.clear_first_set_bit(left)
      selected = @waiting[group]
      for row in 0..strip_size / 32 {
        invariant every other in 0..strip_size / 32 {
          are_sums(
            sums[other],
            @waiting,
            wins,
            strip,
            other,
            if other < row { group + 1 } else { group },
          )
        }

        for k in 0..32 {
          invariant every j in 0..32 {
            sums[row][j]
              == pending(@waiting, wins, strip, 32 * row + j, if j < k { group + 1 } else { group })
          }

          sums[row][k] = sums[row][k] +% u16((groups[group][32 * row + k] & selected).count_ones())
        }
      }
    }

    proof skip_empty_groups(@waiting, wins, strip, from, groups_per_block)
    spec before = totals
    for row in 0..strip_size / 32 {
      for k in 0..16 {
        invariant is_partly_flushed(totals, before, @waiting, wins, strip, row, k)

        (first, second) = (32 * row + k, 32 * row + 16 + k)
        totals[first] = totals[first] +% u32(sums[row][2 * k])
        totals[second] = totals[second] +% u32(sums[row][2 * k + 1])
      }
    }
  }

  @waiting = [0; groups_per_block]
}

fn Counter.flush(edit self, batches: ProofOnly<Int>) {
  proved require @has_waiting(batches)
  claim @is_right(0) and @waiting_batches == 0 and @span == old @span

  for at, edit selection in @selections {
    spec before = selection
    selection.flush(@waiting_wins)
    proof flushing_keeps_the_counts(
      before,
      selection,
      @waiting_wins,
      batches,
      @span,
      (old self).club_at(at),
    )
  }

  @waiting_batches = 0
}

// In each row of 32 sides, the first 16 go to the even lanes and the rest to the odd ones. That
// takes far fewer shuffles than keeping their order, and `Selection.flush` undoes it for free.
inline fn cut_into_groups(wins: [Seasons], edit groups: [[Group; strip_size]]) {
  require wins.size == strip_size, groups.size == groups_per_batch
  claim every group in 0..groups_per_batch { is_cut(groups[group], wins, group, strip_size) }

  for row in 0..strip_size / 32 {
    for half in 0..2 {
      var first = [u32(0); 16], second = [u32(0); 16]
      for k in 0..16 {
        first[k] = u32.wrap(wins[32 * row + k] >> (32 * half))
        second[k] = u32.wrap(wins[32 * row + 16 + k] >> (32 * half))
      }

      for quarter in 0..2 {
        invariant are_cut_up_to(groups, wins, row, 2 * half + quarter)

        edit group = groups[2 * half + quarter]
        for k in 0..16 {
          invariant is_cut(group, wins, 2 * half + quarter, 32 * row + 2 * k)

          group[32 * row + 2 * k] = Group.wrap(first[k] >> (group_size * quarter))
          group[32 * row + 2 * k + 1] = Group.wrap(second[k] >> (group_size * quarter))
        }
      }
    }
  }
}

// Counts a club's place in each season of this batch, and the seasons in which it `went_up`. The
// last batch may not have all `in_use`.
pub inline fn Counter.add_places(
  edit self,
  club: Size,
  places: [i32; lanes],
  went_up: Seasons,
  in_use: Seasons,
) {
  proved require @is_right(club), @can_take(in_use), club < @span.run.season.clubs.size
  proved require every k in 0..lanes { places[k] == @span.run.place(@span.end + k, club) }
  proved require every k in 0..lanes {
    has_bit(went_up, k) == @span.run.goes_up(@span.end + k, club)
  }

  claim @is_right(club + 1) and @span == old @span

  spec (run, first, end) = (@span.run, @span.first, @span.end)
  edit bands = @places[club]
  for lane, place in places {
    invariant are_places(bands, Span { run, first, end: min(end + lane, run.plan.seasons) }, club)

    bands[Size(place) / band_size][Size(place) % band_size] += (in_use >> lane) & 1
  }

  @selections[club].add(went_up & in_use, @waiting_batches)
  proof one_more_club(old self, self, went_up & in_use, club)
}

// For each position in a band, all seasons if the position lacks this bit, and otherwise none.
fn lacking(bit: Int) -> [Seasons; band_size] {
  var seasons: [Seasons; band_size] = [0; band_size]
  for k in 0..band_size {
    seasons[k] = if k & bit == 0 { Seasons.max_value() } else { 0 }
  }

  seasons
}

const lacks = [lacking(1), lacking(2), lacking(4)]

// A place's low three bits are its position in its band, so three masks sort the seasons by
// position for all the bands.
inline fn by_position(places: [u8; lanes], in_use: Seasons) -> [Seasons; band_size] {
  claim every k in 0..band_size { are_alike(result[k], places, in_use, k, 3) }

  var at_position = [in_use; band_size]
  for bit in 0..3 {
    with_bit = masks.bitmask_x64(k => places[k] & (1 << bit) != 0)
    for k in 0..band_size {
      invariant every j in 0..band_size {
        are_alike(at_position[j], places, in_use, j, if j < k { bit + 1 } else { bit })
      }

      proof one_more_bit(at_position[k], with_bit, places, in_use, k, bit)
      at_position[k] &= with_bit ^ lacks[bit][k]
    }
  }

  at_position
}

// Does the same as `add_places`, for places in bytes.
pub inline fn Counter.add_byte_places(
  edit self,
  club: Size,
  places: [u8; lanes],
  went_up: Seasons,
  in_use: Seasons,
) {
  proved require @is_right(club), @can_take(in_use), club < @span.run.season.clubs.size <= 255
  proved require every k in 0..lanes { places[k] == @span.run.place(@span.end + k, club) }
  proved require every k in 0..lanes {
    has_bit(went_up, k) == @span.run.goes_up(@span.end + k, club)
  }

  claim @is_right(club + 1) and @span == old @span

  at_position = by_position(places, in_use)

  var bands = [u8(0); lanes]
  for k in 0..lanes { bands[k] = places[k] / band_size }
  for number, edit totals in @places[club] {
    invariant every other, each_one in @places[club] {
      if other < number {
        is_band(each_one, @span.next(), club, other)
      } else {
        each_one == (old @places)[club][other]
      }
    }

    band = u8(number)
    in_band = masks.bitmask_x64(k => bands[k] == band)
    prove every k in 0..lanes { has_bit(in_band, k) == (places[k] / band_size == number) }
    for k in 0..band_size {
      invariant every j in 0..band_size {
        totals[j] == (if j < k { @span.next() } else { @span }).times(Event {
          placed: (club, band_size * number + j),
        })
      }

      proof counts_a_place(at_position[k], in_band, places, in_use, @span, club, number, k)
      totals[k] = totals[k] +% u64((at_position[k] & in_band).count_ones())
    }
  }

  @selections[club].add(went_up & in_use, @waiting_batches)
  proof one_more_club(old self, self, went_up & in_use, club)
}

// Ends a batch whose places have all been added. `wins` has the seasons that each side won.
pub simd fn Counter.end_batch(edit self, wins: [Seasons], in_use: Seasons) {
  proved require @is_right(@span.run.season.clubs.size), @can_take(in_use), @are_wins(wins)
  claim @is_right(0) and @span == (old @span).next()

  simd512.enable()

  batch = @waiting_batches
  for strip in 0..@waiting_wins.size / groups_per_block {
    first = strip * groups_per_block + batch * groups_per_batch
    cut_into_groups(
      wins[strip * strip_size..(strip + 1) * strip_size],
      edit @waiting_wins[first..first + groups_per_batch],
    )
  }

  @selections[@places.size].add(in_use, batch)
  @span = proof_only(@span.next())
  proof batch_is_counted(old self, self, wins, in_use)
  if batch + 1 == batches_per_block { @flush(proof_only(batch + 1)) } else { @waiting_batches += 1 }
}

fn Selection.add_outcomes_to(
  self,
  edit totals: [ByOutcome],
  span: ProofOnly<Span>,
  club: ProofOnly<Int?>,
) {
  proved require @is_final(span, club), 0 <= span.first <= span.end
  proved require span.run.has_outcomes(totals, club, span.first)
  claim span.run.has_outcomes(totals, club, span.end)

  for at, edit by_outcome in totals {
    invariant totals.size == (old totals).size
    invariant every done in 0..at { are_outcomes(totals[done], span.run, club, done, span.end) }
    invariant every rest in at..totals.size { totals[rest] == (old totals)[rest] }

    prove are_outcomes(by_outcome, span.run, club, at, span.first)
    proof gives_outcomes(self, span, club, at)
    (strip, side) = (2 * at / strip_size, 2 * at % strip_size)
    (home, away) = (Int(@wins[strip][side]), Int(@wins[strip][side + 1]))
    by_outcome[0] += home
    by_outcome[1] += @seasons - home - away
    by_outcome[2] += away
  }
}

// Adds all that has been counted to `counts`.
pub fn Counter.finish(take self, edit counts: Counts) {
  proved require @is_right(0), @span.run.has_counts(counts, @span.first)
  claim @span.run.has_counts(counts, @span.end)

  spec span = @span
  @flush(proof_only(@waiting_batches))
  prove every at, selection in @selections { selection.is_final(span, @club_at(at)) } by {
    flushed_is_final(selection, @waiting_wins, span, @club_at(at))
  }

  @selections[counts.clubs.size].add_outcomes_to(edit counts.outcomes, @span, proof_only(none))
  for number, edit club in counts.clubs {
    invariant counts.clubs.size == @places.size
    invariant every other, counted in counts.clubs {
      span.run.has_club(counted, other, if other < number { span.end } else { span.first })
    }

    prove span.run.has_club(club, number, span.first) and @selections[number].is_final(span, number)
    proof spans.spans_join(span, Event { went_up: number })
    club.promotions += @selections[number].seasons
    @selections[number].add_outcomes_to(edit club.promotions_with, @span, proof_only(number))
    for place, edit seasons in club.places {
      invariant every other, count in club.places {
        count == span.run.times(
          Event { placed: (number, other) },
          0,
          if other < place { span.end } else { span.first },
        )
      }

      seasons += Int(@places[number][place / band_size][place % band_size])
    }
  }
}
