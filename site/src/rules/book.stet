// An insurer's book: how many policies it holds, and what it can expect to make on them.
import ./choice { Choice, Insurer }
import ./household { Household }
import ./money { Usd }

pub type Book {
  pub readonly policies: Size,
  pub readonly premiums: Usd,
  pub readonly claims: Usd,
  pub readonly profit: Usd,
}
  claim @profit == @premiums - @claims

// What the household pays this insurer, which is nothing unless it's a customer.
pub fn premium_to(choice: Choice, insurer: Insurer) -> Usd {
  if choice.policy is some(held) and held.insurer == insurer { held.premium } else { 0 }
}

// What this insurer can expect to pay the household, under the policy that it really holds.
pub fn claims_on(choice: Choice, insurer: Insurer) -> Usd {
  if choice.policy is some(held) and held.insurer == insurer {
    choice.household.expected_claims(held.deductible)
  } else {
    0
  }
}

pub fn Book.of(choices: [Choice], insurer: Insurer) -> Book {
  claim result.policies == choices.count(choice => choice.is_with(insurer))
  claim result.premiums == choices.sum(choice => premium_to(choice, insurer))
  claim result.claims == choices.sum(choice => claims_on(choice, insurer))

  var policies: Size = 0, premiums: Usd = 0, claims: Usd = 0
  for choice in choices {
    if choice.is_with(insurer) { policies += 1 }
    premiums += premium_to(choice, insurer)
    claims += claims_on(choice, insurer)
  }

  Book { policies, premiums, claims, profit: premiums - claims }
}

// The book on paper, if every one of these households paid this premium, willing or not.
pub fn Book.supposing(households: [Household], premium: Usd) -> Book {
  claim result.policies == households.size and result.premiums == premium * households.size
  claim result.claims == households.sum(household => household.expected_claims())

  premiums = premium * households.size
  claims = households.sum(household => household.expected_claims())
  Book { policies: households.size, premiums, claims, profit: premiums - claims }
}

// The lowest single premium, in whole cents, that would cover this book's expected claims.
pub fn Book.break_even(self) -> Usd? {
  claim (result is none) == (@policies == 0)
  claim if result is some(premium) {
    (premium.units - 1) * @policies < @claims.units <= premium.units * @policies
  }

  if @policies == 0 { return none }
  Usd.units(@claims.units.ceil_div(@policies))
}

// A premium and its claims are counted for the insurer that wrote the policy, and for no other.
pub proof fn is_counted_once(choice: Choice) {
  spec paid = premium_to(choice, :you) + premium_to(choice, :rival)
  spec owed = claims_on(choice, :you) + claims_on(choice, :rival)
  claim not (choice.is_with(:you) and choice.is_with(:rival))
  claim if choice.policy is some(held) {
    paid == held.premium
      and owed == choice.household.expected_claims(held.deductible)
      and choice.is_with(held.insurer)
      and premium_to(choice, held.insurer) == paid
      and claims_on(choice, held.insurer) == owed
  } else {
    paid == 0 and owed == 0
  }
}
