// The pictures of the market that the reader designs.
import ../rules/book { Book }
import ../rules/market { Market }
import ./scene { Figure, PriceLine, Scene, Street }

pub fn of(market: Market) -> Scene {
  choices = market.choices()
  bands = market.bands.list()
  Scene {
    title: title(market),
    figures: choices.map(Figure.after),
    streets: streets(market),
    prices: bands.map(band => PriceLine {
      from: band.from,
      to: band.to,
      premium: market.price(band),
    }),
    book: Book.of(choices, :you),
  }
}

fn title(market: Market) -> Text {
  var text = "Your book with {(market.bands.cuts.size + 1).with_noun("band", "bands")}"
  if market.rival_margin is not none { text.add(", against the rival") }
  text
}

fn streets(market: Market) -> List<Street> {
  var open: List<Street> = [:insured]
  if market.rival_margin is not none { open.push(:rival) }
  open + [:uninsured]
}
