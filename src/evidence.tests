import ./helpers { forecast_of, league_of, result }

expect has_few_results(7) and not has_few_results(8)

test "a newcomer's match flags the rivals of both its sides, and no other club" {
  // Clubs 0 and 1 have 48 points, club 2 has 24, and club 3 has none. Club 4 is new.
  played = List.filled(16, result(0, 3, 1, 0))
    + List.filled(16, result(1, 3, 1, 0))
    + List.filled(8, result(2, 3, 1, 0))

  expect resting_on_few_results(league_of(5, played, [each((1, 4), (4, 1))]))
    == [true, true, false, true, true]
  expect resting_on_few_results(league_of(5, played, [(0, 1), (3, 4)]))
    == [false, false, false, true, true]
  expect resting_on_few_results(league_of(5, played, [(0, 3)]))
    == [false, false, false, false, true]
  expect not resting_on_few_results(league_of(5, played)).has(true)
}

test "a deduction changes who's a rival" {
  // Club 0 has 24 points, out of reach of the newcomers 2 and 3.
  var season = league_of(4, List.filled(8, result(0, 1, 1, 0)), [(2, 3)])
  season.clubs[0].adjustment = -20
  expect not resting_on_few_results(season)[0]
  season.clubs[0].adjustment = -21
  expect resting_on_few_results(season)[0]
}

test "a chance that hangs on a rival's one result is flagged" {
  // Club 0 has finished on 24 points, so its chance is only that of club 2 falling short.
  played = List.filled(8, result(0, 1, 2, 0)) + [result(2, 3, each(1, 5), 0)]
  forecast = forecast_of(league_of(4, played, List.filled(10, (Size(2), Size(3)))), 1000)
  expect forecast.doubts_about_chance(0).has(:few_results)
}

test "a drawing of lots doesn't depend on strengths" {
  expect forecast_of(league_of(2, [result(0, 1, 1, 1)]), 1000).doubts_about_chance(0) == []
}

test "when the season is over, only a place that goes to lots is flagged" {
  forecast = forecast_of(league_of(3, [result(0, 1, 1, 0), result(0, 2, 1, 0)]), 10)
  expect [0, 1, 2].map(club => forecast.doubts_about_place(club))
    == [[], [:few_seasons], [:few_seasons]]
}

test "a chance needs a hundred seasons each way" {
  expect is_chance_thin(each(0, 99, 901, 1000), 1000)
  expect not is_chance_thin(each(100, 900), 1000)
}

test "a swing also needs a thousand seasons with each outcome" {
  expect not is_swing_thin([1000, 1000, 1000], [100, 0, 0])
  expect is_swing_thin([1000, 1000, 1000], [99, 0, 0])
  expect is_swing_thin([9000, 9000, 999], [500, 500, 500])
}

test "a swing has to stand out more among many matches" {
  // Chi-squared is 2 * 50^2 / 250 = 20. The bar is 19.8 for 200 matches, and 20.2 for 240.
  expect not may_be_noise([1000, 1000, 1000], [550, 500, 450], 200)
  expect may_be_noise([1000, 1000, 1000], [550, 500, 450], 240)
  expect may_be_noise([1000, 2000, 3000], [100, 200, 300], 1)
}
