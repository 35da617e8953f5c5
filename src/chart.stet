// Turns a row of rough rolls into goals by table lookups, and says which lanes it's unsure of.
import masks
import ./poisson { GoalOdds }
import ./rough_dice { HalfRow, half, max_error, rough_bits, shifted }
import ./rows { GoalRow, Seasons, lanes }

// A rough roll's high six bits choose a bucket, and its low eight are its offset in the bucket.
const buckets = 64
const bucket_size = 256

// One instruction reads a column of this size in every lane.
type Column = [u8; buckets]

// In each bucket, offsets below `step` score `base`. Offsets from `first` to `first + span` score
// one more, modulo 256. Any other is too near a threshold to tell, or in a tail of the distribution
// where a bucket holds more than two scores. That's about one roll in 300.
pub type Chart { base: Column, step: Column, first: Column, span: Column }

// Returns the first and the last rough roll that's sure to score `goals`. There may be none.
fn sure_rolls(odds: GoalOdds, goals: Int) -> (Int, Int) {
  require 0 <= goals <= odds.thresholds.size

  unit = 1 << (32 - rough_bits)
  start = if goals == 0 { 0 } else { Int(odds.thresholds[goals - 1]) }
  end = if goals == odds.thresholds.size { 1 << 32 } else { Int(odds.thresholds[goals]) }
  (start.ceil_div(unit), end / unit - 1 - max_error)
}

// Gives each bucket the pair of scores that's sure for the most of its offsets.
pub fn Chart.of(odds: GoalOdds) -> Chart {
  var chart = Chart {
    base: [0; buckets],
    step: [0; buckets],
    first: [0; buckets],
    span: [0; buckets],
  }

  var most_sure = [0; buckets], lower_first = 0, lower_last = -1
  for goals in 0..=odds.thresholds.size {
    (first, last) = sure_rolls(odds, goals)
    if first <= last {
      for bucket in first / bucket_size..=last / bucket_size {
        start = bucket * bucket_size
        step = if lower_first <= start <= lower_last { lower_last + 1 - start } else { 0 }
        (from, to) = (max(first - start, 0), min(last - start, bucket_size - 1))
        if step + to + 1 - from <= most_sure[bucket] { continue }

        most_sure[bucket] = step + to + 1 - from
        chart.base[bucket] = u8.wrap(goals - 1)
        (chart.step[bucket], chart.first[bucket]) = (u8(step), u8(from))
        chart.span[bucket] = u8(to - from)
      }
    }

    (lower_first, lower_last) = (first, last)
  }

  // A threshold makes at most three offsets unsure, so it would take 85 of them, spread evenly.
  if most_sure.has(0) {
    panic("no Poisson distribution fills a bucket with thresholds")
  }

  chart
}

// Returns each lane's goals, and the lanes in which they may be wrong.
pub inline fn Chart.read(self, even: HalfRow, odd: HalfRow) -> (GoalRow, Seasons) {
  // This holds odd's low byte and even's high one, each where it's needed.
  var crossed: HalfRow = [0; half]
  for k in 0..half { crossed[k] = shifted(odd[k], even[k], 8) }

  var highs = [u8(0); lanes], offsets = [u8(0); lanes]
  for k in 0..half {
    (highs[2 * k], highs[2 * k + 1]) = (u8.wrap(crossed[k]), u8(odd[k] >> 8))
    (offsets[2 * k], offsets[2 * k + 1]) = (u8.wrap(even[k]), u8(crossed[k] >> 8))
  }

  var goals: GoalRow = [0; lanes], steps = [u8(0); lanes]
  var past_first = [u8(0); lanes], spans = [u8(0); lanes]
  for k in 0..lanes {
    bucket = Int(highs[k] & (buckets - 1))
    steps[k] = @step[bucket]
    past_first[k] = offsets[k] -% @first[bucket]
    spans[k] = @span[bucket]
    goals[k] = @base[bucket] +% if offsets[k] >= steps[k] { 1 } else { 0 }
  }

  (goals, masks.bitmask_x64(k => (offsets[k] >= steps[k]) & (past_first[k] > spans[k])))
}
