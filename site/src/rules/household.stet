// What a household risks, and what a policy is worth to it.
import json { Json }
import ./money { Usd }

// The town has one peril, a flood, and it does this many dollars of damage to any house.
pub const flood_damage = 12_000

// The chance of a flood in one year, in hundredths of a percent.
pub type Chance = Int where 0 <= it <= 10_000

// `comfort` is the percentage of a household's peace of mind that a policy delivers. The worry
// that's left grows with the square of the deductible, so a small one hardly hurts.
pub table Deductible | amount: Int | comfort: Int {
  standard           | 500         | 100
  raised             | 2_000       | 97
  high               | 4_000       | 89
  steep              | 6_000       | 75
}

Deductible is Json

pub data Household {
  key id: Int,
  name: Text,
  chance: Chance,
  // The dollars that it would pay for a standard policy, on top of its expected claims.
  peace_of_mind: u16,
  // The most that it can find in a year, if money is tight.
  budget: Usd? = none,
}

// Its index in the town's households, and in any list that has an item for each of them.
pub fn Household.place(self) -> Int { @id - 1 }

// What an insurer can expect to pay this household in a year.
pub fn Household.expected_claims(self, deductible: Deductible = :standard) -> Usd {
  // It's the chance of a flood times the payout, and nothing is lost to rounding.
  claim result.units * 10_000 == @chance * (flood_damage - deductible.amount) * 100

  Usd.units(@chance * ((flood_damage - deductible.amount) / 100))
}

// What a policy is worth to this household, whether or not it has the money.
pub fn Household.worth(self, deductible: Deductible) -> Usd {
  // It's the expected claims plus the policy's share of the peace of mind, with nothing rounded.
  claim (result - @expected_claims(deductible)) * 100 == Usd(@peace_of_mind) * deductible.comfort

  @expected_claims(deductible) + Usd.units(Int(@peace_of_mind) * deductible.comfort)
}

// The most that this household will pay for a policy.
pub fn Household.limit(self, deductible: Deductible = :standard) -> Usd {
  claim result
    == if @budget is some(budget) and budget < @worth(deductible) {
      budget
    } else {
      @worth(deductible)
    }

  min(@worth(deductible), @budget else @worth(deductible))
}

// A higher deductible never makes a policy worth more, and none is worth less than it pays out.
pub proof fn more_cover_is_worth_more(household: Household, a: Deductible, b: Deductible) {
  claim if a.amount <= b.amount { household.worth(a) >= household.worth(b) }
  claim 0 <= household.expected_claims(a) <= household.worth(a)
}

test "a household's figures, worked by hand" {
  ames = Household { id: 1, name: "Ames", chance: 347, peace_of_mind: 500 }
  expect ames.expected_claims() == 399.05  // 3.47% of $11,500
  expect ames.limit() == 899.05
  expect ames.expected_claims(:high) == 277.60  // 3.47% of $8,000
  expect ames.limit(:high) == 722.60            // That, and 89% of $500.
  expect ames.limit(:raised) == 832             // 3.47% of $10,000, and 97% of $500
  expect ames.limit(:steep) == 583.20           // 3.47% of $6,000, and 75% of $500

  short_of_money = Household { ..ames, budget: 800 }
  expect short_of_money.limit() == 800
  expect short_of_money.limit(:high) == 722.60
}
