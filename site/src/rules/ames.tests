// One household and its choices, for the tests that compare one year with the next by hand.
import ./choice { Choice, Offer, choose }
import ./household { Household }
import ./money { Usd }

// Its expected claims are $1,150, or $800 on the higher deductible, and those policies are worth
// $1,650 and $1,245 to it.
const ames = Household { id: 1, name: "Ames", chance: 1_000, peace_of_mind: 500 }

pub fn facing(standard: Usd, higher_deductible: Usd, rivals: Usd = 9_000) -> Choice {
  choose(ames, [
    Offer { insurer: :you, premium: standard },
    Offer { insurer: :you, premium: higher_deductible, deductible: :high },
    Offer { insurer: :rival, premium: rivals },
  ])
}

pub const on_standard = facing(1_200, 1_000)
pub const on_higher_deductible = facing(1_500, 900)
pub const uninsured = facing(1_700, 1_300)
