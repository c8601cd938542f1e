import ./choice { Offer, choose }
import ./household { Household }

fn offered(chance: Int, offer: Offer) -> Choice {
  choose(Household { id: 1, name: "Ames", chance, peace_of_mind: 500 }, [offer])
}

test "each insurer's book has its own customers, under their own deductibles" {
  choices = [
    offered(347, Offer { insurer: :you, premium: 800 }),  // It claims $399.05.
    offered(1_001, Offer { insurer: :you, premium: 600.01, deductible: :high }),  // $800.80
    offered(200, Offer { insurer: :you, premium: 800 }),  // It goes without.
    offered(300, Offer { insurer: :rival, premium: 400 }),  // $345.00
  ]

  yours = Book.of(choices, :you)
  expect (yours.policies, yours.premiums, yours.claims) == (2, 1400.01, 1199.85)
  expect yours.profit == 200.16
  expect yours.break_even() == 599.93  // Half of $1,199.85, rounded up.
  expect Book.of(choices, :rival).profit == 55
}

test "an empty book makes nothing, and has no break-even price" {
  expect Book.of([], :you).profit == 0
  expect Book.of([], :you).break_even() is none
}
