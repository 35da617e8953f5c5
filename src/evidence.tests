expect has_few_results(7) and not has_few_results(8)

test "a chance needs a hundred seasons each way" {
  expect is_chance_thin(each(0, 99, 901, 1000), 1000)
  expect not is_chance_thin(each(100, 900), 1000)
}

test "a swing also needs a thousand seasons with each outcome" {
  expect not is_swing_thin([1000, 1000, 1000], [100, 0, 0])
  expect is_swing_thin([1000, 1000, 1000], [99, 0, 0])
  expect is_swing_thin([9000, 9000, 999], [500, 500, 500])
}

test "a swing has to stand out more among many matches" {
  // Chi-squared is 2 * 50^2 / 250 = 20. The bar is 19.8 for 200 matches, and 20.2 for 240.
  expect not may_be_noise([1000, 1000, 1000], [550, 500, 450], 200)
  expect may_be_noise([1000, 1000, 1000], [550, 500, 450], 240)
  expect may_be_noise([1000, 2000, 3000], [100, 200, 300], 1)
}
