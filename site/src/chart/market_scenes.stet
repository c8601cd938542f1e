// The pictures of the market that the reader designs.
import ../rules/book { Book }
import ../rules/bridge { Move }
import ../rules/choice { Choice }
import ../rules/market { Market }
import ../rules/money { Usd }
import ../rules/review { Year }
import ../rules/town
import ./scene { Figure, PriceLine, Scene, Street }

pub fn of(market: Market) -> Scene {
  priced(title(market), market, market.prices(), market.choices())
}

pub fn in_year(market: Market, year: Year) -> Scene {
  var scene = priced("Your book in year {year.number}", market, year.prices, year.choices)
  bridge = year.bridge else return scene
  for place, move in bridge.moves {
    scene.figures[place].move = move
    scene.figures[place].description.add(news(move))
  }

  scene
}

table news(move: Move) -> Str {
  :unmoved  => ""
  :left     => " Has just left you."
  :joined   => " Has just joined you."
  :switched => " Has just switched policies."
}

fn priced(caption: Str, market: Market, premiums: [Usd], choices: [Choice]) -> Scene {
  bands = market.bands.list()
  prices = List.filled_by(bands.size, i => {
    PriceLine { from: bands[i].from, to: bands[i].to, premium: premiums[i] }
  })

  Scene {
    title: caption,
    figures: choices.map(choice => Figure.after(choice, shows_offers: true)),
    streets: streets(market),
    prices,
    higher_deductible_prices: prices.filter_map(line => {
      PriceLine { ..line, premium: (try market.higher_deductible).price(line.premium) }
    }),
    book: Book.of(choices, :you),
  }
}

// This has just the streets and the old levy, since the rest of the plot is taken over by the
// bills.
pub fn who_pays(phrase: Str, choices: [Choice]) -> Scene {
  Scene {
    title: "What each household pays {phrase}",
    figures: choices.map(Figure.after),
    streets: [:insured, :higher_deductible, :rival, :uninsured],
    prices: [PriceLine { premium: town.old_premium }],
  }
}

fn title(market: Market) -> Text {
  var text = "Your book: {(market.bands.cuts.size + 1).with_noun("band", "bands")}"
  if market.higher_deductible is not none { text.add(", 2 deductibles") }
  if market.rival_margin is not none { text.add(" and a rival") }
  text
}

fn streets(market: Market) -> List<Street> {
  var open: List<Street> = [:insured]
  if market.higher_deductible is not none { open.push(:higher_deductible) }
  if market.rival_margin is not none { open.push(:rival) }
  open + [:uninsured]
}
