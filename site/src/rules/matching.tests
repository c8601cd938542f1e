import ./ames { facing, on_higher_deductible, on_standard, uninsured }

const with_rival = facing(1_400, 1_100, rivals: 1_300.01)

test "a customer who would go to the rival keeps its policy, at the rival's price" {
  matched = match_one(on_standard, with_rival)
  expect matched.policy == Offer { insurer: :you, premium: 1_300.01, matched_from: 1_400 }
  expect matched.offers[1..] == with_rival.offers[1..]
  expect matched.is_matched() and not with_rival.is_matched() and not on_standard.is_matched()
}

test "it's decided afresh each year" {
  matched = match_one(on_standard, with_rival)
  expect match_one(matched, with_rival) == matched
  for usual in [on_standard, on_higher_deductible, uninsured] {
    expect match_one(matched, usual) == usual
  }
}

test "nobody is matched who wasn't your customer, or who would pay the same for less cover" {
  before = each(with_rival, uninsured, on_higher_deductible)
  expect match_one(before, with_rival) == with_rival
}

test "a customer who stays in a tie hasn't been matched" {
  tied = facing(1_400, 1_100, rivals: 1_400)
  expect match_one(on_standard, tied) == tied and tied.is_with(:you) and not tied.is_matched()
}
