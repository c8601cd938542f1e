import ./town

fn verdict(years: [(Int, Int)]) -> Int? {
  declared_at(years.map(((departures, price)) => Reading { departures, break_even: Usd(price) }))
}

test "it takes two rises running, in both measures" {
  expect verdict([(0, 700), (3, 750), (5, 800)]) == 3
  expect verdict([(0, 700), (3, 750)]) is none
  expect verdict([]) is none
}

test "a tie or a fall in either measure starts the count again" {
  expect verdict([(0, 700), (3, 750), (3, 800), (4, 900)]) is none
  expect verdict([(0, 700), (3, 750), (5, 750), (6, 900)]) is none
  expect verdict([(0, 700), (3, 750), (2, 800), (4, 900), (6, 950), (9, 999)]) == 5
}

test "a pool that has emptied has no break-even price to rise" {
  expect declared_at([
    Reading { departures: 0, break_even: 700 },
    Reading { departures: 3, break_even: 750 },
    Reading { departures: 45, break_even: none },
  ]) is none
}

test "the readings begin with the first renewal" {
  // Birch leaves first, for want of money.
  households = [
    Household { id: 1, name: "Ames", chance: 200, peace_of_mind: 300 },  // $230, up to $530
    Household { id: 2, name: "Amis", chance: 200, peace_of_mind: 300 },
    Household { id: 3, name: "Birch", chance: 2_000, peace_of_mind: 300, budget: 400 },  // $2,300
    Household { id: 4, name: "Cole", chance: 1_200, peace_of_mind: 300 },                // $1,380
  ]

  measured = readings(renewals.play_out(households, 500))
  expect measured == [
    Reading { departures: 1, break_even: 613.34 },
    Reading { departures: 2, break_even: 1_380 },
    Reading { departures: 0, break_even: 1_380 },
  ]

  expect declared_at(measured) is none
}

test "in the town, a modest price spirals and a high one empties the pool too fast" {
  for (premium, expected) in [(600, some(5)), (800, some(3)), (920, none), (1_000, none)] {
    history = renewals.play_out(town.households, Usd(premium))
    expect declared_at(readings(history)) == expected
  }
}
