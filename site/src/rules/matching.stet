// Matching the rival's price at renewal, to keep a customer who would otherwise go to it.
import ./choice { Choice, Offer, choose, has_distinct_policies }
import ./market { is_usual }

// A customer on your standard policy who would go to the rival keeps that policy, and pays what it
// would have paid the rival. Nothing changes for anyone else.
pub spec fn follows_matching(before: Offer?, usual: Choice, now: Choice) -> Bool {
  opaque
  if before?.insurer == :you
      and before?.deductible == :standard
      and usual.policy?.insurer == :rival {
    identical(now.household, usual.household)
      and now.policy is some(held)
      and held.insurer == :you
      and held.deductible == :standard
      and held.premium == usual.policy?.premium
      and held.matched_from == usual.offers.first()?.premium
      and now.offers.size == usual.offers.size
      and every i, offer in usual.offers {
        now.offers[i]
          == if offer.insurer == :you and offer.deductible == :standard {
            Offer { ..offer, premium: held.premium, matched_from: offer.premium }
          } else {
            offer
          }
      }
  } else {
    identical(now, usual) and now.policy?.matched_from is none
  }
}

// `before` is last year's choice, and `usual` is the one that it would make now if you didn't
// match.
//
// The rival's price buys standard cover. A customer on the higher deductible would get less for the
// same money by keeping its policy, so it still goes to the rival.
fn match_one(before: Choice, usual: Choice) -> Choice {
  claim if is_usual(usual) { follows_matching(before.policy, usual, result) }
  claim if has_distinct_policies(usual) { has_distinct_policies(result) }

  // A match is always a cut, and never the band's price under another name.
  claim if is_usual(usual) and result.is_matched() {
    result.policy is some(held) and held.premium < usual.offers[0].premium
  }

  held = before.policy else return usual
  quote = usual.policy else return usual
  if held.insurer != :you or quote.insurer != :rival or held.deductible != quote.deductible {
    return usual
  }

  choose(usual.household, usual.offers.map(offer => {
    if offer.insurer != :you or offer.deductible != held.deductible { return offer }
    Offer { ..offer, premium: quote.premium, matched_from: offer.premium }
  }))
}

// Takes the same households' choices, last year and this year.
pub fn match_all(before: [Choice], usual: [Choice]) -> List<Choice> {
  require before.size == usual.size
  claim result.size == usual.size
  claim every i, now in result {
    not is_usual(usual[i]) or follows_matching(before[i].policy, usual[i], now)
  }

  claim every i, now in result {
    not has_distinct_policies(usual[i]) or has_distinct_policies(now)
  }

  List.filled_by(usual.size, i => match_one(before[i], usual[i]))
}
