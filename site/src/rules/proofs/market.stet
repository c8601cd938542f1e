// What's proved of the market as a whole: the rival never loses, and more offers uninsure nobody.
part of market

// Whatever you do, and whoever it wins, the rival's book never loses money.
pub proof fn the_rival_never_loses(market: Market) {
  claim Book.of(market.choices(), :rival).profit >= 0
}

// A rival or a second policy never costs anyone their insurance, whether they come together or
// one after the other.
pub proof fn more_offers_uninsure_nobody(before: Market, after: Market, place: Int) {
  require 0 <= place < town.size
  require identical(before.bands, after.bands) and before.margin == after.margin
  require before.rival_margin is none or before.rival_margin == after.rival_margin
  require before.higher_deductible is none or before.higher_deductible == after.higher_deductible
  claim before.choices()[place].policy is none or after.choices()[place].policy is not none

  spec band = band_of(before.bands, place, 0)
  prove before.price(band) == after.price(band)
  prove is_menu(before.choices()[place].offers, before, town.households[place], before.price(band))
  prove is_menu(after.choices()[place].offers, after, town.households[place], after.price(band))
  prove every offer in before.choices()[place].offers {
    after.choices()[place].offers.has(offer)
  } by {
    menus_only_grow(before, after, town.households[place], before.price(band))
  }
}

proof fn menus_only_grow(before: Market, after: Market, household: Household, price: Usd) {
  require before.rival_margin is none or before.rival_margin == after.rival_margin
  require before.higher_deductible is none or before.higher_deductible == after.higher_deductible
  claim every offer in menu(before, household, price) { menu(after, household, price).has(offer) }
}

// The band that holds this place, looking from the band at `index` onward.
spec fn band_of(bands: Bands, place: Int, index: Int) -> Band {
  require 0 <= index < bands.list().size and bands.list()[index].from <= place < town.size
  claim bands.list().has(result) and result.from <= place < result.to
  decreases bands.list().size - index

  if place < bands.list()[index].to {
    bands.list()[index]
  } else {
    band_of(bands, place, index + 1)
  }
}
