import ./town

fn summary(renewal: Renewal) -> (Usd, Int, Int, Usd) {
  (renewal.premium, renewal.leavers.size, renewal.book.policies, renewal.book.profit)
}

test "three households, worked by hand" {
  households = [
    Household { id: 1, name: "Ames", chance: 200, peace_of_mind: 300 },    // $230, up to $530
    Household { id: 2, name: "Birch", chance: 400, peace_of_mind: 300 },   // $460, up to $760
    Household { id: 3, name: "Cole", chance: 1_001, peace_of_mind: 300 },  // $1,151.15
  ]

  expect break_even_for_all(households) == 613.72
  renewals = play_out(households, 500)
  expect renewals.map(renewal => renewal.number) == [1, 2, 3, 4]
  expect renewals.map(renewal => renewal.leavers.map(it => it.id)) == [[], [1], [2], []]
  expect renewals.map(summary) == [
    (500, 0, 3, -341.15),
    (613.72, 1, 2, -383.71),
    (805.58, 1, 1, -345.57),
    (1151.15, 0, 1, 0),
  ]
}

test "a price that nobody will pay ends the story at once" {
  expect play_out(town.households, 9_000).map(summary) == [(9_000, 48, 0, 0)]
}

test "an empty town has one renewal, at which nothing happens" {
  expect play_out([], 800).map(summary) == [(800, 0, 0, 0)]
}

test "twins are counted as two, and stay at exactly their limit" {
  twin = Household { id: 1, name: "Ames", chance: 200, peace_of_mind: 300 }  // $230, up to $530
  expect play_out([twin, twin], 530).map(summary) == [(530, 0, 2, 600)]
  expect play_out([twin, twin], 530.01).map(summary) == [(530.01, 2, 0, 0)]
}

test "in any town the price only rises, and each household leaves once or stays" (
  risks: List<(u8, u8)>,
  first_premium: u8,
) {
  var households = List<Household>()
  for id, (chance, peace_of_mind) in risks {
    households.push(Household { id, name: "", chance, peace_of_mind })
  }

  renewals = play_out(households, Usd(first_premium))
  last = renewals[renewals.size - 1]
  expect last.book.profit >= 0
  expect renewals.sum(renewal => renewal.leavers.size) + last.book.policies == households.size
  for i in 1..renewals.size { expect renewals[i].premium > renewals[i - 1].premium }
}
