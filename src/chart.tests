// Reads every rough roll, and returns how many the chart was unsure of.
fn check_every_roll(odds: GoalOdds) -> Int {
  chart = Chart.of(odds) else panic("Poisson odds have a chart")
  var unsure_rolls = 0
  for first in 0..1 << rough_bits by lanes {
    // The bits above a rough roll's own mustn't matter.
    var even: HalfRow = [0; half], odd: HalfRow = [0; half]
    for k in 0..half {
      even[k] = u16(first + 2 * k + ((k % 4) << rough_bits))
      odd[k] = u16(first + 2 * k + 1 + ((k % 3) << rough_bits))
    }

    (goals, unsure) = chart.read(even, odd)
    unsure_rolls += unsure.count_ones()
    for lane in 0..lanes {
      if (unsure >> lane) & 1 == 1 { continue }

      // Goals only rise with the roll, so it's enough to try the least and the most that it may be.
      least = (first + lane) << 18
      most = least + ((max_error + 1) << 18) - 1
      expect odds.goals(u32(least)) == Int(goals[lane])
      expect odds.goals(u32(most)) == Int(goals[lane])
    }
  }

  unsure_rolls
}

test "a chart is right wherever it's sure" (hundredths: u16) {
  _ = check_every_roll(GoalOdds.with_mean(F64(hundredths % 12_000) / 100.0))
}

test "a chart is right for the least and the greatest means" {
  _ = check_every_roll(GoalOdds.with_mean(each(0.0, 1e-9, 1e-4, 99.0, 140.0, 745.0, 1e9)))
}

test "a chart is seldom unsure of an ordinary score" {
  expect check_every_roll(GoalOdds.with_mean(each(0.5, 1.0, 1.5, 2.0, 3.0))) < 16_384 / 100
}

test "Poisson odds have a chart, whatever their mean" {
  // From 0.0001 to over 1,000, in steps of half a percent. Above 746, no roll is below the cap.
  for step in 0..3300 {
    expect Chart.of(GoalOdds.with_mean(1e-4 * 1.005.powi(step))) is not none
  }
}
