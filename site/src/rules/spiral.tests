import ./town

fn verdict(years: [(Int, Int)]) -> Int? {
  declared_at(years.map(((departures, price)) => Reading { departures, break_even: Usd(price) }))
}

test "it takes two rises running, in both measures" {
  expect verdict([(0, 700), (3, 750), (5, 800)]) == 2
  expect verdict([(0, 700), (3, 750)]) is none
  expect verdict([]) is none
}

test "a tie or a fall in either measure starts the count again" {
  expect verdict([(0, 700), (3, 750), (3, 800), (4, 900)]) is none
  expect verdict([(0, 700), (3, 750), (5, 750), (6, 900)]) is none
  expect verdict([(0, 700), (3, 750), (2, 800), (4, 900), (6, 950), (9, 999)]) == 4
}

test "a pool that has emptied has no break-even price to rise" {
  expect declared_at([
    Reading { departures: 0, break_even: 700 },
    Reading { departures: 3, break_even: 750 },
    Reading { departures: 45, break_even: none },
  ]) is none
}

test "the first rise is counted from the whole town's break-even price" {
  // Birch leaves first, for want of money, and that lowers the price. Departures go 0, 1, 2.
  households = [
    Household { id: 1, name: "Ames", chance: 200, peace_of_mind: 300 },  // $230, up to $530
    Household { id: 2, name: "Amis", chance: 200, peace_of_mind: 300 },
    Household { id: 3, name: "Birch", chance: 2_000, peace_of_mind: 300, budget: 400 },  // $2,300
    Household { id: 4, name: "Cole", chance: 1_200, peace_of_mind: 300 },                // $1,380
  ]

  measured = readings(households, renewals.play_out(households, 500))
  expect measured == [
    Reading { departures: 0, break_even: 1_035 },
    Reading { departures: 1, break_even: 613.34 },
    Reading { departures: 2, break_even: 1_380 },
    Reading { departures: 0, break_even: 1_380 },
  ]

  expect declared_at(measured) is none
}

test "in the town, a modest price spirals and a high one empties the pool too fast" {
  for (premium, expected) in [(600, some(5)), (800, some(2)), (920, some(2)), (1_000, none)] {
    history = renewals.play_out(town.households, Usd(premium))
    expect declared_at(readings(town.households, history)) == expected
  }
}
