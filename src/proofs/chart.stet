// Why a chart is right wherever it's sure.
part of chart

// Whether the rough rolls from `first` to `last` all score `goals`, whatever they've left out.
spec fn is_sure(odds: GoalOdds, goals: Int, first: Int, last: Int) -> Bool {
  unit = 1 << (32 - rough_bits)
  0 <= goals <= odds.thresholds.size
    and (goals == 0 or first * unit >= odds.thresholds[goals - 1])
    and (last + 1 + max_error) * unit
      <= if goals == odds.thresholds.size { 1 << 32 } else { Int(odds.thresholds[goals]) }
}

spec fn Chart.has_right_bucket(self, odds: GoalOdds, bucket: Int) -> Bool {
  require 0 <= bucket < buckets

  (start, step, first) = (bucket * bucket_size, Int(@step[bucket]), Int(@first[bucket]))
  last = first + @span[bucket]
  last < bucket_size
    and is_sure(odds, @base[bucket] +% 1, start + first, start + last)
    and (step == 0 or is_sure(odds, @base[bucket], start, start + step - 1))
}

spec fn Chart.is_right_so_far(self, odds: GoalOdds, most_sure: [Int; buckets]) -> Bool {
  every bucket in 0..buckets { most_sure[bucket] == 0 or @has_right_bucket(odds, bucket) }
}

proof fn crossing_keeps_bytes(even: u16, odd: u16) {
  claim u8.wrap(shifted(odd, even, 8)) == u8(even >> 8)
  claim u8(shifted(odd, even, 8) >> 8) == u8.wrap(odd)
}
