// What the chart should show, as plain data. Every step of the essay is drawn from one of these,
// so the same houses glide from each picture to the next.
import ../rules/book { Book }
import ../rules/bridge { Move }
import ../rules/choice { Choice, Offer }
import ../rules/household { Household }
import ../rules/money { Usd, dollars }
import ../rules/town

// The rows of houses under the chart. A household is on exactly one of them.
pub table Street    | label: Str {
  town              | "Alder Bank"
  supposed          | "If everyone stayed"
  will_stay         | "You think they'll stay"
  will_leave        | "You think they'll leave"
  insured           | "Insured with you"
  higher_deductible | "With you, on the higher deductible"
  rival             | "With the rival"
  uninsured         | "Uninsured"
}

pub data Figure {
  key id: Int,
  // Its position in the line, counted from the left.
  place: Int,
  street: Street,
  claims: Usd,
  limit: Usd,
  // The most that it will pay for the higher deductible, if that's on offer.
  higher_deductible_limit: Usd? = none,
  // What it pays you, if it's your customer.
  pays: Usd? = none,
  rival_quote: Usd? = none,
  is_surprise: Bool = false,
  // What it has done since last year, if the picture has a last year.
  move: Move? = none,
  description: Text,
}

// A premium that's offered to the households in places `from..to`.
pub data PriceLine { from: Int = 0, to: Int = town.size, premium: Usd }

pub data Scene {
  title: Text,
  figures: List<Figure>,
  streets: List<Street>,
  shows_limits: Bool = true,
  // What the left and right ends of the line stand for.
  ends: (Text, Text) = ("Good risks, up the hill", "Bad risks, by the river"),
  prices: List<PriceLine> = [],
  earlier_prices: List<Usd> = [],
  higher_deductible_prices: List<PriceLine> = [],
  book: Book? = none,
}

pub fn Figure.of(
  household: Household,
  street: Street,
  shows_limit: Bool = true,
  higher_deductible_limit: Usd? = none,
) -> Figure {
  claims = household.expected_claims()
  limit = household.limit()
  var description = "No. {household.id}, {household.name}. Expected claims {dollars(claims)}."
  other_limit =
    higher_deductible_limit.map(it => ", or {dollars(it)} with the higher deductible") else ""
  if shows_limit {
    description.add(" Will pay up to {dollars(limit)}{other_limit}.")
  }

  Figure {
    id: household.id,
    place: household.place(),
    street,
    claims,
    limit,
    higher_deductible_limit,
    description,
  }
}

pub fn Figure.after(choice: Choice, shows_offers: Bool = false) -> Figure {
  higher_deductible_limit =
    choice.offer(:higher_deductible).map(offer => choice.household.limit(offer.deductible))
  var figure = Figure.of(
    choice.household,
    Street.of(choice.policy),
    higher_deductible_limit: higher_deductible_limit,
  )
  figure.rival_quote = choice.offer(:rival)?.premium
  if shows_offers {
    figure.description.add(" Offered {listed(choice.offers.map(quoted))}.")
  }

  figure.description.add(" {outcome(choice)}")
  if choice.policy is some(held) and held.insurer == :you {
    figure.pays = held.premium
    figure.claims = choice.household.expected_claims(held.deductible)
  }

  figure
}

pub fn Street.of(policy: Offer?) -> Street {
  held = policy else return :uninsured
  match held.kind() {
    :standard => :insured
    :higher_deductible => :higher_deductible
    :rival => :rival
  }
}

fn quoted(offer: Offer) -> Text {
  price = dollars(offer.matched_from else offer.premium)
  match offer.kind() {
    :standard => "your {price}"
    :higher_deductible => "your discounted {price}"
    :rival => "the rival's {price}"
  }
}

// Writes "a, b and c".
fn listed(items: [Text]) -> Text {
  if items.size <= 2 { return items.join(" and ") }
  "{items[..items.size - 1].join(", ")} and {items[items.size - 1]}"
}

fn outcome(choice: Choice) -> Text {
  held = choice.policy else return "Uninsured."
  price = dollars(held.premium)
  match held.kind() {
    :standard if choice.is_matched() => "Pays you {price}. You matched the rival."
    :standard => "Pays you {price}."
    :higher_deductible => {
      claims = dollars(choice.household.expected_claims(held.deductible))
      "Pays you {price} with the higher deductible, which cuts those claims to {claims}."
    }
    :rival => "Pays the rival {price}."
  }
}
