// A standard policy is worth $899.05 to them, and one with the high deductible $722.60.
const ames = Household { id: 1, name: "Ames", chance: 347, peace_of_mind: 500 }

fn yours(premium: Usd, deductible: Deductible = :standard) -> Offer {
  Offer { insurer: :you, premium, deductible }
}

test "a household pays up to its limit, and not a cent more" {
  expect choose(ames, [yours(899.05)]).policy == yours(899.05)
  expect choose(ames, [yours(899.06)]).policy is none
  expect choose(ames, []).policy is none
}

test "the best offer isn't always the cheapest" {
  expect choose(ames, [yours(800), yours(623.56, :high)]).policy == yours(800)
  expect choose(ames, [yours(800), yours(623.54, :high)]).policy == yours(623.54, :high)
}

test "a tie goes to the earlier offer" {
  rivals = Offer { insurer: :rival, premium: 800 }
  expect choose(ames, [yours(800), rivals]).is_with(:you)
  expect choose(ames, [yours(800.01), rivals]).is_with(:rival)
}

test "a household that can't afford the better policy takes the one that it can" {
  short_of_money = Household { ..ames, budget: 750 }
  expect choose(short_of_money, [yours(800), yours(700, :high)]).policy == yours(700, :high)
}

test "an offer is your standard policy, your higher deductible or the rival's" {
  offers = [yours(800), yours(700, :raised), Offer { insurer: :rival, premium: 750 }]
  for i, kind in [Kind.standard, Kind.higher_deductible, Kind.rival] {
    expect offers[i].kind() == kind and choose(ames, offers).offer(kind) == offers[i]
  }

  expect choose(ames, [yours(800)]).offer(:rival) is none
}
