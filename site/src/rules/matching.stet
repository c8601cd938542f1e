// Matching the rival's price at renewal, to keep a customer who would otherwise go to it.
import ./choice { Choice, Offer, choose }

// `before` is last year's choice, and `usual` is the one that it would make now if you didn't
// match.
//
// The rival's price buys standard cover. A customer on the higher deductible would get less for the
// same money by keeping its policy, so it still goes to the rival.
pub fn renewed(before: Choice, usual: Choice) -> Choice {
  held = before.policy else return usual
  quote = usual.policy else return usual
  if held.insurer != :you or quote.insurer != :rival or held.deductible != quote.deductible {
    return usual
  }

  choose(usual.household, usual.offers.map(offer => {
    if offer.insurer != :you or offer.deductible != held.deductible { return offer }
    Offer { ..offer, premium: quote.premium, matched_from: offer.premium }
  }))
}
