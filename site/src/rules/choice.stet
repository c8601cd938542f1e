// How a household chooses among the policies that it's offered.
import ./household { Deductible, Household }
import ./money { Usd }

pub type Insurer = you | rival

pub data Offer {
  insurer: Insurer,
  premium: Usd,
  deductible: Deductible = :standard,
  // The band's price, if the premium has been cut from that to match the rival.
  matched_from: Usd? = none,
}

// Which of the three policies an offer is: one of your two, or the rival's.
pub type Kind = standard | higher_deductible | rival

pub fn Offer.kind(self) -> Kind {
  if @insurer == :rival { return :rival }
  if @deductible == :standard { :standard } else { :higher_deductible }
}

spec fn is_acceptable(household: Household, offer: Offer) -> Bool {
  offer.premium <= household.worth(offer.deductible)
    and (if household.budget is some(budget) { offer.premium <= budget } else { true })
}

// Whether `a` leaves the household at least as well off as `b` does.
spec fn is_as_good(household: Household, a: Offer, b: Offer) -> Bool {
  household.worth(a.deductible) - a.premium >= household.worth(b.deductible) - b.premium
}

pub spec fn is_best(household: Household, offers: [Offer], policy: Offer?) -> Bool {
  if policy is some(held) {
    offers.has(held) and is_acceptable(household, held) and every other in offers {
      if is_acceptable(household, other) { is_as_good(household, held, other) }
    }
  } else {
    every offer in offers { not is_acceptable(household, offer) }
  }
}

// Of offers that are equally good it holds the first, so any that's ahead of it is worse.
spec fn is_first_of_the_best(household: Household, offers: [Offer], policy: Offer?) -> Bool {
  held = policy else return true
  every earlier in offers[..offers.find(held) else 0] {
    not (is_acceptable(household, earlier) and is_as_good(household, earlier, held))
  }
}

// A household, what it was offered, and the one policy that it holds, if any.
pub type Choice {
  pub readonly household: Household,
  pub readonly offers: List<Offer>,
  pub readonly policy: Offer?,
}
  // It holds its best acceptable offer, and goes without only if none is acceptable.
  claim is_best(@household, @offers, @policy)
  claim is_first_of_the_best(@household, @offers, @policy)

// Of two offers that are equally good, the household takes the earlier.
pub fn choose(household: Household, offers: [Offer]) -> Choice {
  claim result.household == household and result.offers == offers

  // Nobody is ever signed up for more than they have.
  claim if result.policy is some(held) and household.budget is some(budget) {
    held.premium <= budget
  }

  var policy: Offer? = none
  for at, offer in offers {
    // The policy in hand is always the best of the offers that have been seen so far.
    invariant is_best(household, offers[..at], policy)

    if offer.premium > household.limit(offer.deductible) { continue }
    if policy is some(held) and gain(household, held) >= gain(household, offer) { continue }
    policy = offer
  }

  Choice { household, offers, policy }
}

fn gain(household: Household, offer: Offer) -> Usd {
  household.worth(offer.deductible) - offer.premium
}

pub fn Choice.is_with(self, insurer: Insurer) -> Bool {
  claim result == (@policy?.insurer == insurer)

  @policy is some(held) and held.insurer == insurer
}

pub fn Choice.offer(self, kind: Kind) -> Offer? { @offers.first_where(it => it.kind() == kind) }

pub fn Choice.is_matched(self) -> Bool { @policy?.matched_from is not none }

// No insurer offers it two prices for the same deductible, so the deductible tells which one it
// holds.
pub spec fn has_distinct_policies(choice: Choice) -> Bool {
  every a in choice.offers {
    every b in choice.offers {
      a.insurer != b.insurer or a.deductible != b.deductible or a == b
    }
  }
}
