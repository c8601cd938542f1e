// The lemmas behind `book_at` and `play_out`.
part of renewals

// This is more than a certain flood's claims and the largest peace of mind together.
const above_any_limit: Usd = 100_000

proof fn stayers_are_the_willing(households: [Household], premium: Usd, choices: [Choice]) {
  require choices.size == households.size
  require every i, choice in choices {
    choice.household == households[i] and choice.offers == [Offer { insurer: :you, premium }]
  }

  spec stayers = willing(households, premium)
  claim identical(choices.filter(it => it.is_with(:you)).map(it => it.household), stayers)
  claim choices.count(it => it.is_with(:you)) == stayers.size
  claim choices.sum(it => premium_to(it, :you)).units == premium.units * stayers.size
  claim choices.sum(it => claims_on(it, :you)) == stayers.sum(it => it.expected_claims())

  if choices.size > 0 {
    stayers_are_the_willing(households[..choices.size - 1], premium, choices[..choices.size - 1])
  }
}

proof fn leavers_are_the_unwilling(
  households: [Household],
  pool: [Household],
  stayers: [Household],
  premium: Usd,
) {
  require every household in pool { households.has(household) }
  require identical(stayers, willing(households, premium))
  claim identical(pool.filter(it => not stayers.has(it)), unwilling(pool, premium))
  claim willing(pool, premium).size + unwilling(pool, premium).size == pool.size
}

proof fn nobody_comes_back(households: [Household], lower: Usd, higher: Usd) {
  require lower <= higher
  claim identical(willing(willing(households, lower), higher), willing(households, higher))
}

proof fn a_loss_raises_the_price(book: Book, premium: Usd) {
  require book.policies > 0 and book.profit < 0
  require book.premiums.units == premium.units * book.policies
  claim book.break_even() is some(next) and next > premium
}

proof fn somebody_still_pays(households: [Household], premium: Usd) {
  require willing(households, premium).size > 0
  claim premium < above_any_limit
}
