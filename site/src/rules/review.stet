// The rate review: one market over five years, as the bands' prices are changed.
import ./book { Book }
import ./bridge { Bridge }
import ./choice { Choice }
import ./market { Market, is_town_at }
import ./money { Usd }
import ./rates { Rates, YearNumber, last_year }
import ./spiral { Reading }
import ./town

pub data Year {
  key number: Int,
  prices: List<Usd>,
  choices: List<Choice>,
  book: Book,
  // Year 1 has no plan.
  bridge: Bridge?,
}

fn choices_in(market: Market, rates: Rates, number: YearNumber) -> List<Choice> {
  market.choices_at(rates.prices(market, number))
}

pub fn Year.of(market: Market, rates: Rates, number: YearNumber) -> Year {
  claim result.number == number and result.prices == rates.prices(market, number)

  // Every household chooses afresh, from this year's prices and the rival's usual one.
  claim is_town_at(result.choices, market, result.prices)
  claim identical(result.book, Book.of(result.choices, :you))
  claim (result.bridge is none) == (number == 1)

  choices = choices_in(market, rates, number)
  bridge = if number == 1 {
    none
  } else {
    Bridge.between(choices_in(market, rates, number - 1), choices)
  }

  Year {
    number,
    prices: rates.prices(market, number),
    choices,
    book: Book.of(choices, :you),
    bridge,
  }
}

pub fn years(market: Market, rates: Rates) -> List<Year> {
  claim result.size == 5
  claim every i, year in result { identical(year, Year.of(market, rates, i + 1)) }

  List.filled_by(last_year, i => Year.of(market, rates, i + 1))
}

// Nothing is taken off for joiners. In year 1 it's all who don't insure with you.
pub fn Year.departures(self) -> Int {
  @bridge?.leavers.households else (town.size - @book.policies)
}

// What the spiral test is given.
pub fn readings(history: [Year]) -> List<Reading> {
  claim result.size == history.size
  claim every i, year in history {
    result[i].departures == year.departures() and result[i].break_even == year.book.break_even()
  }

  history.map(it => Reading { departures: it.departures(), break_even: it.book.break_even() })
}
