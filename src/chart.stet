// Turns a row of rough rolls into goals by table lookups, and says which lanes it's unsure of.
import masks
import ./poisson { GoalOdds }
import ./rough_dice { HalfRow, half, in_lane, max_error, rough_bits, shifted }
import ./rows { GoalRow, Seasons, lanes }

part proofs/chart

// A rough roll's high six bits choose a bucket, and its low eight are its offset in the bucket.
const buckets = 64
const bucket_size = 256

// One instruction reads a column of this size in every lane.
type Column = [u8; buckets]

// In each bucket, offsets below `step` score `base`. Offsets from `first` to `first + span` score
// one more, modulo 256. Any other is too near a threshold to tell, or in a tail of the distribution
// where a bucket holds more than two scores. That's about one roll in 300.
pub type Chart { base: Column, step: Column, first: Column, span: Column }

spec fn bucket_of(rough: u16) -> Int { Int(rough >> 8) % buckets }

pub spec fn Chart.goals_for(self, rough: u16) -> u8 {
  opaque
  bucket = bucket_of(rough)
  @base[bucket] +% if u8.wrap(rough) >= @step[bucket] { 1 } else { 0 }
}

pub spec fn Chart.is_unsure_of(self, rough: u16) -> Bool {
  opaque
  (bucket, offset) = (bucket_of(rough), u8.wrap(rough))
  offset >= @step[bucket] and offset -% @first[bucket] > @span[bucket]
}

pub spec fn Chart.is_for(self, odds: GoalOdds) -> Bool {
  opaque
  every bucket in 0..buckets { @has_right_bucket(odds, bucket) }
}

// A chart is right wherever it's sure, for every real roll that a rough one may stand for.
pub proof fn is_right_where_sure(chart: Chart, odds: GoalOdds, rough: u16, real: u32) {
  require chart.is_for(odds), rough_dice.is_near(rough, real), not chart.is_unsure_of(rough)
  claim chart.goals_for(rough) == odds.goals(real)
}

// Returns the first and the last rough roll that's sure to score `goals`. There may be none.
fn sure_rolls(odds: GoalOdds, goals: Int) -> (Int, Int) {
  require 0 <= goals <= odds.thresholds.size
  claim result.0 >= 0 and result.1 < buckets * bucket_size
  claim is_sure(odds, goals, result.0, result.1)

  unit = 1 << (32 - rough_bits)
  start = if goals == 0 { 0 } else { Int(odds.thresholds[goals - 1]) }
  end = if goals == odds.thresholds.size { 1 << 32 } else { Int(odds.thresholds[goals]) }
  (start.ceil_div(unit), end / unit - 1 - max_error)
}

// Gives each bucket the pair of scores that's sure for the most of its offsets.
//
// Returns none if a bucket has no sure offset. That would take 85 thresholds, spread evenly over
// it, which no Poisson distribution has.
pub fn Chart.of(odds: GoalOdds) -> Chart? {
  claim if result is some(made) { made.is_for(odds) }

  var chart = Chart {
    base: [0; buckets],
    step: [0; buckets],
    first: [0; buckets],
    span: [0; buckets],
  }

  var most_sure = [0; buckets], lower_first = 0, lower_last = -1
  for goals in 0..=odds.thresholds.size {
    invariant chart.is_right_so_far(odds, most_sure)
    invariant if goals == 0 {
      lower_last < lower_first
    } else {
      is_sure(odds, goals - 1, lower_first, lower_last)
    }

    (first, last) = sure_rolls(odds, goals)
    if first <= last {
      for bucket in first / bucket_size..=last / bucket_size {
        start = bucket * bucket_size
        step = if lower_first <= start <= lower_last { lower_last + 1 - start } else { 0 }
        (from, to) = (max(first - start, 0), min(last - start, bucket_size - 1))
        if step + to + 1 - from <= most_sure[bucket] { continue }

        most_sure[bucket] = step + to + 1 - from
        chart.base[bucket] = u8.wrap(goals - 1)
        (chart.step[bucket], chart.first[bucket]) = (u8(step), u8(from))
        chart.span[bucket] = u8(to - from)
      }
    }

    (lower_first, lower_last) = (first, last)
  }

  if most_sure.has(0) { none } else { chart }
}

// Returns each lane's goals, and the lanes in which they may be wrong.
pub inline fn Chart.read(self, even: HalfRow, odd: HalfRow) -> (GoalRow, Seasons) {
  claim every lane in 0..lanes {
    result.0[lane] == @goals_for(in_lane(even, odd, lane))
      and has_bit(result.1, lane) == @is_unsure_of(in_lane(even, odd, lane))
  }

  // This holds odd's low byte and even's high one, each where it's needed.
  var crossed: HalfRow = [0; half]
  for k in 0..half { crossed[k] = shifted(odd[k], even[k], 8) }

  var highs = [u8(0); lanes], offsets = [u8(0); lanes]
  for k in 0..half {
    invariant every lane in 0..2 * k {
      highs[lane] == u8(in_lane(even, odd, lane) >> 8)
        and offsets[lane] == u8.wrap(in_lane(even, odd, lane))
    }

    proof crossing_keeps_bytes(even[k], odd[k])
    (highs[2 * k], highs[2 * k + 1]) = (u8.wrap(crossed[k]), u8(odd[k] >> 8))
    (offsets[2 * k], offsets[2 * k + 1]) = (u8.wrap(even[k]), u8(crossed[k] >> 8))
  }

  var goals: GoalRow = [0; lanes], steps = [u8(0); lanes]
  var past_first = [u8(0); lanes], spans = [u8(0); lanes]
  for k in 0..lanes {
    invariant every lane in 0..k {
      goals[lane] == @goals_for(in_lane(even, odd, lane))
        and (offsets[lane] >= steps[lane] and past_first[lane] > spans[lane])
          == @is_unsure_of(in_lane(even, odd, lane))
    }

    bucket = Int(highs[k] & (buckets - 1))
    steps[k] = @step[bucket]
    past_first[k] = offsets[k] -% @first[bucket]
    spans[k] = @span[bucket]
    goals[k] = @base[bucket] +% if offsets[k] >= steps[k] { 1 } else { 0 }
  }

  (goals, masks.bitmask_x64(k => (offsets[k] >= steps[k]) & (past_first[k] > spans[k])))
}
