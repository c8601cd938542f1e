// The pictures that introduce the town, before there's a price.
import ../rules/town
import ./scene { Figure, Scene }

pub fn by_claims() -> Scene {
  Scene {
    title: "What each household is expected to claim in a year",
    figures: town.households.map(household => Figure.of(household, :town, shows_limit: false)),
    streets: [:town],
    shows_limits: false,
  }
}

pub fn with_limits() -> Scene {
  Scene {
    title: "The most that each will pay for coverage",
    figures: town.households.map(household => Figure.of(household, :town)),
    streets: [:town],
  }
}

pub fn by_limit() -> Scene {
  var scene = with_limits()
  scene.title = "The same households, in the order that they'd walk away"
  scene.ends = ("First to leave", "Last to leave")
  for place, household in town.households.sorted_by(it => it.limit()) {
    scene.figures[household.place()].place = place
  }

  scene
}
