// The pictures of the market that the reader designs.
import ../rules/book { Book }
import ../rules/market { Market }
import ./scene { Figure, PriceLine, Scene }

pub fn of(market: Market) -> Scene {
  choices = market.choices()
  bands = market.bands.list()
  Scene {
    title: "Your book with {bands.size.with_noun("band", "bands")}",
    figures: choices.map(Figure.after),
    streets: [:insured, :uninsured],
    prices: bands.map(band => PriceLine {
      from: band.from,
      to: band.to,
      premium: market.price(band),
    }),
    book: Book.of(choices, :you),
  }
}
