// The pictures of one price for everyone.
import ../rules/book { Book }
import ../rules/guess { Guess }
import ../rules/money { Usd, dollars }
import ../rules/renewals { Renewal }
import ../rules/town
import ./scene { Figure, PriceLine, Scene }

pub fn on_paper(premium: Usd) -> Scene {
  Scene {
    title: "Your book on paper",
    figures: town.households.map(household => {
      Figure { ..Figure.of(household, :supposed, shows_limit: false), pays: premium }
    }),
    streets: [:supposed],
    shows_limits: false,
    prices: [PriceLine { premium }],
    book: Book.supposing(town.households, premium),
  }
}

pub fn as_guessed(premium: Usd, guess: Guess) -> Scene {
  var scene = on_paper(premium)
  scene.title = "Your book if you've guessed right"
  scene.streets = [:will_stay, :will_leave]
  scene.book = Book.supposing(town.households.filter(it => guess.stays(it.place())), premium)
  for edit figure in scene.figures {
    figure.street = if guess.stays(figure.place) { :will_stay } else { :will_leave }
    if figure.street == :will_leave { figure.pays = none }
  }

  scene
}

// The first renewal, with a mark on each household that the reader guessed wrong.
pub fn revealed(history: [Renewal], guess: Guess) -> Scene {
  var scene = at_renewal(history[0], history)
  for edit figure in scene.figures {
    figure.is_surprise = guess.stays(figure.place) != (figure.street == :insured)
  }

  scene
}

pub fn at_renewal(renewal: Renewal, history: [Renewal]) -> Scene {
  Scene {
    title: "Your book at renewal {renewal.number}",
    figures: renewal.choices.map(Figure.after),
    streets: [:insured, :uninsured],
    prices: [PriceLine { premium: renewal.premium }],
    earlier_prices: history[..renewal.number - 1].map(it => it.premium),
    book: renewal.book,
  }
}

pub fn at_price(premium: Usd) -> Scene {
  choices = renewals.at_one_price(town.households, premium)
  Scene {
    title: "Your book at {dollars(premium)}",
    figures: choices.map(Figure.after),
    streets: [:insured, :uninsured],
    prices: [PriceLine { premium }],
    book: Book.of(choices, :you),
  }
}
