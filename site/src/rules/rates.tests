import ./bands { Bands }

const four_bands = Market { bands: Bands.at([24, 36, 42]), margin: 10 }

test "a changed price is rounded up to a dollar, and stops at $3,500" {
  expect repriced(362, 5) == 381    // $380.10
  expect repriced(362, -10) == 326  // $325.80
  expect repriced(400, 5) == 420
  expect repriced(362, 0) == 362
  expect [repriced(3_464, 1), repriced(3_465, 1), repriced(3_466, 1)] == [3_499, 3_500, 3_500]
}

test "each year's change is applied to last year's rounded price" {
  one_band = Market { bands: Bands.at([]), margin: 10 }
  expect [1, 2, 3, 4, 5].map(year => Rates().prices(one_band, year)[0])
    == [868, 912, 958, 1_006, 1_057]
}

test "a cut comes off the price that was charged, and not one that was stopped" {
  var rates = Rates()
  for year in 2..=4 { rates.set(year, 0, 4, 30) }
  rates.set(5, 0, 4, -20)
  expect [1, 2, 3, 4, 5].map(year => rates.prices(four_bands, year)[3])
    == [2_429, 3_158, 3_500, 3_500, 2_800]
}

test "a change belongs to one year, and to the bands that it was set for" {
  var rates = Rates()
  rates.set(2, 0, 1, -10)
  rates.set(2, 2, 4, 0)
  expect rates.prices(four_bands, 2) == [326, 816, 1_512, 2_429]
  expect (rates.change(2, 4), rates.change(3, 0)) == (5, 5)
}
