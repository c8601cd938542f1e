// The pictures of one price for everyone.
import ../rules/book { Book }
import ../rules/money { Usd }
import ../rules/renewals { Renewal }
import ../rules/town
import ./scene { Figure, PriceLine, Scene }

pub fn on_paper(premium: Usd) -> Scene {
  Scene {
    title: "Your book on paper",
    figures: town.households.map(household => {
      Figure { ..Figure.of(household, :supposed, shows_limit: false), pays: premium }
    }),
    streets: [:supposed],
    shows_limits: false,
    prices: [PriceLine { premium }],
    book: Book.supposing(town.households, premium),
  }
}

pub fn at_renewal(renewal: Renewal, history: [Renewal]) -> Scene {
  Scene {
    title: "Your book at renewal {renewal.number}",
    figures: renewal.choices.map(Figure.after),
    streets: [:insured, :uninsured],
    prices: [PriceLine { premium: renewal.premium }],
    earlier_prices: history[..renewal.number - 1].map(it => it.premium),
    book: renewal.book,
  }
}
