// The pictures of one price for everyone.
import ../rules/book { Book }
import ../rules/money { Usd }
import ../rules/town
import ./scene { Figure, PriceLine, Scene }

pub fn on_paper(premium: Usd) -> Scene {
  Scene {
    title: "Your book on paper",
    figures: town.households.map(household => {
      Figure { ..Figure.of(household, :supposed, shows_limit: false), pays: premium }
    }),
    streets: [:supposed],
    shows_limits: false,
    prices: [PriceLine { premium }],
    book: Book.supposing(town.households, premium),
  }
}
