// The market once prices can differ: your bands, a rival, and a second deductible.
import ./bands { Band, Bands }
import ./book { Book }
import ./choice { Choice, Offer, choose, has_distinct_policies }
import ./household { Deductible, Household }
import ./money { Usd }
import ./town

part proofs/market

pub type Percent = Int where 0 <= it <= 100

// A second policy of yours, which is sold for `discount` off the band's price.
pub data HigherDeductible { deductible: Deductible, discount: Percent }

pub data Market {
  bands: Bands,
  // What you add to each band's average expected claims.
  margin: Percent,
  // What the rival adds to each household's own expected claims, if there's a rival.
  rival_margin: Percent? = none,
  higher_deductible: HigherDeductible? = none,
}

spec fn claims_in(band: Band) -> Usd {
  town.households[band.from..band.to].sum(household => household.expected_claims())
}

// The band's average expected claims plus your margin, rounded up to a whole dollar.
pub fn Market.price(self, band: Band) -> Usd {
  require 0 <= band.from < band.to <= town.size
  spec size = band.to - band.from
  spec wanted = claims_in(band).units * (100 + @margin)
  claim result.units % 100 == 0
  claim (result.units - 100) * size * 100 < wanted <= result.units * size * 100

  // A band that keeps all its households never loses money.
  claim result.units * (band.to - band.from) >= claims_in(band).units

  members = town.households[band.from..band.to]
  claims = members.sum(household => household.expected_claims())
  Usd((claims.units * (100 + @margin)).ceil_div(members.size * 100 * 100))
}

// The bands' prices, from left to right.
pub fn Market.prices(self) -> List<Usd> {
  claim result.size == @bands.list().size
  claim every i, band in @bands.list() { result[i] == @price(band) }

  @bands.list().map(band => @price(band))
}

pub fn rival_price(household: Household, margin: Percent) -> Usd {
  // It's the household's expected claims plus the margin, rounded up to a cent.
  spec wanted = household.expected_claims().units * (100 + margin)
  claim (result.units - 1) * 100 < wanted <= result.units * 100

  // The rival never sells a policy at an expected loss.
  claim result >= household.expected_claims()

  Usd.units((household.expected_claims().units * (100 + margin)).ceil_div(100))
}

pub fn HigherDeductible.price(self, band_price: Usd) -> Usd {
  // The discount comes off exactly, since a band's price is a whole number of dollars.
  claim if band_price.units % 100 == 0 { result * 100 == band_price * (100 - @discount) }

  Usd.units(band_price.units * (100 - @discount) / 100)
}

// Your standard policy comes first, so a household that's indifferent keeps it.
fn Market.offers(self, household: Household, band_price: Usd) -> List<Offer> {
  var offers: List<Offer> = [Offer { insurer: :you, premium: band_price }]
  if @higher_deductible is some(policy) {
    offers.push(Offer {
      insurer: :you,
      premium: policy.price(band_price),
      deductible: policy.deductible,
    })
  }

  if @rival_margin is some(margin) {
    offers.push(Offer { insurer: :rival, premium: rival_price(household, margin) })
  }

  offers
}

// What a household has to choose from if its band has this price, in the order that settles a tie.
spec fn menu(market: Market, household: Household, price: Usd) -> [Offer] {
  standard = [Offer { insurer: :you, premium: price, deductible: :standard }]
  higher_deductible = if market.higher_deductible is some(policy) {
    [Offer { insurer: :you, premium: policy.price(price), deductible: policy.deductible }]
  } else {
    []
  }

  rivals = if market.rival_margin is some(margin) {
    [Offer { insurer: :rival, premium: rival_price(household, margin), deductible: :standard }]
  } else {
    []
  }

  standard + higher_deductible + rivals
}

spec fn is_menu(offers: [Offer], market: Market, household: Household, price: Usd) -> Bool {
  offers == menu(market, household, price)
}

// Each household in the town has chosen exactly once. It was offered its own band's prices, the
// rival's price for its own house, and nothing else.
pub spec fn is_town_at(choices: [Choice], market: Market, prices: [Usd]) -> Bool {
  choices.size == town.size
    and prices.size == market.bands.list().size
    and every place, choice in choices { choice.household == town.households[place] }
    and every i, band in market.bands.list() {
      every place in band.from..band.to {
        is_menu(choices[place].offers, market, town.households[place], prices[i])
      }
    }
}

// No offer that the rival really makes is below the claims that it would have to pay.
spec fn covers_rivals_claims(choice: Choice) -> Bool {
  every offer in choice.offers {
    offer.insurer != :rival or offer.premium >= choice.household.expected_claims(offer.deductible)
  }
}

// Any offer from the rival is its price for this house.
pub spec fn quotes_its_house(choice: Choice, market: Market) -> Bool {
  every offer in choice.offers {
    offer.insurer != :rival
      or (market.rival_margin is some(margin)
        and offer.premium == rival_price(choice.household, margin))
  }
}

// Your standard policy is the first offer, the rival offers only standard cover, and nothing has
// been matched yet.
pub spec fn is_usual(choice: Choice) -> Bool {
  choice.offers.size > 0
    and choice.offers[0].insurer == :you
    and choice.offers[0].deductible == :standard
    and every offer in choice.offers {
      offer.matched_from is none and (offer.insurer == :you or offer.deductible == :standard)
    }
}

pub fn Market.choices(self) -> List<Choice> {
  // Those two overflow only on a price of trillions, but the proof can't see that from there.
  claim never panics except [HigherDeductible.price, choice.gain]
  claim is_town_at(result, self, @prices())
  claim every choice in result { covers_rivals_claims(choice) }

  @choices_at(@prices())
}

// The same market, with these prices for its bands in place of those that the margin gives.
pub fn Market.choices_at(self, prices: [Usd]) -> List<Choice> {
  require prices.size == @bands.list().size
  claim never panics except [HigherDeductible.price, choice.gain]
  claim is_town_at(result, self, prices)
  claim every choice in result { covers_rivals_claims(choice) }
  claim every choice in result { is_usual(choice) }
  claim every choice in result { quotes_its_house(choice, self) }
  claim every choice in result {
    @higher_deductible?.deductible == :standard or has_distinct_policies(choice)
  }

  var choices = List<Choice>()
  list = @bands.list()
  for i, band in list {
    // Everyone to the left of this band has chosen, each from the menu of its own band.
    invariant choices.size == if i == 0 { 0 } else { list[i - 1].to }
    invariant every j, done in list[..i] {
      done.to <= choices.size and every at in done.from..done.to {
        is_menu(choices[at].offers, self, town.households[at], prices[j])
      }
    }

    for place in band.from..band.to {
      invariant choices.size == place
      invariant every at in band.from..place {
        is_menu(choices[at].offers, self, town.households[at], prices[i])
      }

      household = town.households[place]
      choices.push(choose(household, @offers(household, prices[i])))
    }
  }

  choices
}
