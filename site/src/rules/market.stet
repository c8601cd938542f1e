// The market once prices can differ: your bands, a rival, and a second deductible.
import ./bands { Band, Bands }
import ./choice { Choice, Offer, choose }
import ./household { Deductible, Household }
import ./money { Usd }
import ./town

pub type Percent = Int where 0 <= it <= 100

// A second policy of yours, which is sold for `discount` off the band's price.
pub data LeanPolicy { deductible: Deductible, discount: Percent }

pub data Market {
  bands: Bands,
  // What you add to each band's average expected claims.
  margin: Percent,
  // What the rival adds to each household's own expected claims, if there's a rival.
  rival_margin: Percent? = none,
  lean_policy: LeanPolicy? = none,
}

// The band's average expected claims plus your margin, rounded up to a whole dollar.
pub fn Market.price(self, band: Band) -> Usd {
  members = town.households[band.from..band.to]
  claims = members.sum(household => household.expected_claims())
  Usd((claims.units * (100 + @margin)).ceil_div(members.size * 100 * 100))
}

pub fn rival_price(household: Household, margin: Percent) -> Usd {
  // The rival never sells a policy at an expected loss.
  claim result >= household.expected_claims()

  Usd.units((household.expected_claims().units * (100 + margin)).ceil_div(100))
}

pub fn LeanPolicy.price(self, band_price: Usd) -> Usd {
  Usd.units(band_price.units * (100 - @discount) / 100)
}

// Your standard policy comes first, so a household that's indifferent keeps it.
fn Market.offers(self, household: Household, band_price: Usd) -> List<Offer> {
  var offers: List<Offer> = [Offer { insurer: :you, premium: band_price }]
  if @lean_policy is some(lean) {
    offers.push(Offer {
      insurer: :you,
      premium: lean.price(band_price),
      deductible: lean.deductible,
    })
  }

  if @rival_margin is some(margin) {
    offers.push(Offer { insurer: :rival, premium: rival_price(household, margin) })
  }

  offers
}

pub fn Market.choices(self) -> List<Choice> {
  // Each household in the town chooses exactly once.
  claim result.size == town.size
  claim every place, choice in result { choice.household == town.households[place] }

  var choices = List<Choice>()
  list = @bands.list()
  for i, band in list {
    invariant choices.size == if i == 0 { 0 } else { list[i - 1].to }

    price = @price(band)
    for place in band.from..band.to {
      invariant choices.size == place

      household = town.households[place]
      choices.push(choose(household, @offers(household, price)))
    }
  }

  choices
}
