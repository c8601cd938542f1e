// What the chart should show, as plain data. Every step of the essay is drawn from one of these,
// so the same houses glide from each picture to the next.
import ../rules/household { Household }
import ../rules/money { Usd, dollars }
import ../rules/town

// The rows of houses under the chart. A household is on exactly one of them.
pub table Street | label: Str {
  town           | "Alder Bank"
}

pub data Figure {
  key id: Int,
  // Its position in the line, counted from the left.
  place: Int,
  street: Street,
  claims: Usd,
  limit: Usd,
  description: Text,
}

pub data Scene {
  title: Text,
  figures: List<Figure>,
  streets: List<Street>,
  shows_limits: Bool = true,
  // What the left and right ends of the line stand for.
  ends: (Text, Text) = ("Good risks, up the hill", "Bad risks, by the river"),
}

pub fn by_claims() -> Scene {
  Scene {
    title: "What each household is expected to claim in a year",
    figures: town.households.map(household => figure(household, :town, shows_limit: false)),
    streets: [:town],
    shows_limits: false,
  }
}

pub fn with_limits() -> Scene {
  Scene {
    title: "The most that each will pay for coverage",
    figures: town.households.map(household => figure(household, :town)),
    streets: [:town],
  }
}

pub fn by_limit() -> Scene {
  var scene = with_limits()
  scene.title = "The same households, in the order that they'd walk away"
  scene.ends = ("First to leave", "Last to leave")
  for place, household in town.households.sorted_by(it => it.limit()) {
    scene.figures[household.id - 1].place = place
  }

  scene
}

fn figure(household: Household, street: Street, shows_limit: Bool = true) -> Figure {
  claims = household.expected_claims()
  limit = household.limit()
  var description = "No. {household.id}, {household.name}. Expected claims {dollars(claims)}."
  if shows_limit { description.add(" Will pay up to {dollars(limit)}.") }
  Figure { id: household.id, place: household.id - 1, street, claims, limit, description }
}
