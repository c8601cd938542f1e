import ../model { Design, Policy }

// A letter for each house: with (Y)ou, with your higher (D)eductible, with the (r)ival, or neither.
fn picture(market: Market) -> Text {
  market.choices()
    .map(choice => {
      held = choice.policy else return "."
      if held.insurer == :rival { "r" } else if held.deductible == :standard { "Y" } else { "D" }
    })
    .join("")
}

const banded = Market { bands: Bands.at([24, 36, 42]), margin: 10 }

// These answers were worked out by a separate program.
test "bands make a profit, a rival takes it away, and a deductible wins some back" {
  expect banded.bands.list().map(band => banded.price(band)) == [362, 777, 1512, 2429]
  expect picture(banded) == "YYYYYYYYYYYYYYYYYYYYYYYYYYYYYYYYYYYY...Y.Y...YYY"
  expect Book.of(banded.choices(), :you).profit == 1448.65

  contested = Market { ..banded, rival_margin: 15 }
  expect picture(contested) == "rrrrrrrrrrrYYYYYYYYYYYYYrrrrrrYYYYYY.r.Y.Yrr.YYY"
  expect Book.of(contested.choices(), :you).profit == -837
  expect Book.of(contested.choices(), :rival).profit == 1694.53

  higher_deductible = Market {
    ..contested,
    higher_deductible: HigherDeductible { deductible: :high, discount: 30 },
  }

  expect picture(higher_deductible) == "rrrrrrrrrrrYYYYYYYYYYYYYrrrrrrYYYYYY.rDYDYrr.DYY"
  expect Book.of(higher_deductible.choices(), :you).profit == -719.05
}

type Cut = Int where 0 <= it <= 48

test "a new offer never costs anyone their insurance" (
  cuts: List<Cut>,
  margin: Percent,
  rival_margin: Percent?,
  higher_deductible: HigherDeductible?,
) {
  bands = Bands.at(cuts.map(cut => Int(cut)))
  before = Market { bands, margin }.choices()
  after = Market { bands, margin, rival_margin, higher_deductible }.choices()
  for place in 0..town.size {
    expect before[place].policy is none or after[place].policy is not none
  }

  expect Book.of(after, :rival).profit >= 0
}

test "a band that keeps all its households never loses money" (cuts: List<Cut>, margin: Percent) {
  market = Market { bands: Bands.at(cuts.map(cut => Int(cut))), margin }
  for band in market.bands.list() {
    expect Book.supposing(town.households[band.from..band.to], market.price(band)).profit >= 0
  }
}

test "every household holds the policy that the plain model gives it" (
  cuts: List<Cut>,
  margin: Percent,
  rival_margin: Percent?,
  higher_deductible: HigherDeductible?,
) {
  market = Market {
    bands: Bands.at(cuts.map(cut => Int(cut))),
    margin,
    rival_margin,
    higher_deductible,
  }

  design = Design {
    cuts: market.bands.cuts,
    margin,
    rival_margin: rival_margin.map(it => Int(it)),
    higher_deductible: higher_deductible.map(it => (it.deductible.amount, Int(it.discount))),
  }

  held = market.choices().map(choice => choice.policy.map(it => Policy {
    is_rivals: it.insurer == :rival,
    premium: it.premium.units,
    deductible: it.deductible.amount,
  }))

  expect held == model.families().map(family => design.policy(family))
}

test "at other prices the discount comes off those, and the rival's stay as they were" {
  market = Market {
    ..banded,
    rival_margin: 15,
    higher_deductible: HigherDeductible { deductible: :high, discount: 30 },
  }

  expect market.prices() == [362, 777, 1512, 2429]
  choices = market.choices_at([381, 816, 1588, 2551])
  expect choices[0].offers.map(it => it.premium) == [381, 266.70, 277.73]
  expect choices[44].offers.map(it => it.premium) == [2551, 1785.70, 2409.60]
  expect Book.of(choices, :you).profit == -261.70
}
