// The rate review: one market over five years, as the bands' prices are changed.
import ./bands { most_bands }
import ./book { Book, claims_on, premium_to }
import ./bridge { Bridge, lost }
import ./choice { Choice, has_distinct_policies }
import ./market { Market, is_town_at, is_usual, quotes_its_house, rival_price }
import ./matching { follows_matching, match_all }
import ./money { Usd }
import ./rates { Rates, YearNumber, last_year }
import ./spiral { Reading }
import ./town

part proofs/review

pub data Year {
  key number: Int,
  prices: List<Usd>,
  choices: List<Choice>,
  book: Book,
  // Year 1 has no plan.
  bridge: Bridge?,
}

// What the households would choose this year if you didn't match the rival.
fn usual_in(market: Market, rates: Rates, number: YearNumber) -> List<Choice> {
  market.choices_at(rates.prices(market, number))
}

fn choices_in(market: Market, rates: Rates, number: YearNumber, is_matching: Bool) -> List<Choice> {
  claim result.size == town.size
  claim if number == 1 or not is_matching {
    identical(result, usual_in(market, rates, number))
  } else {
    every place in 0..town.size {
      follows_matching(
        choices_in(market, rates, number - 1, is_matching)[place].policy,
        usual_in(market, rates, number)[place],
        result[place],
      )
    }
  }

  claim every choice in result {
    market.higher_deductible?.deductible == :standard or has_distinct_policies(choice)
  }

  decreases number

  usual = usual_in(market, rates, number)
  if number == 1 or not is_matching { return usual }
  match_all(choices_in(market, rates, number - 1, is_matching), usual)
}

pub fn Year.of(market: Market, rates: Rates, number: YearNumber, is_matching: Bool) -> Year {
  claim result.number == number and result.prices == rates.prices(market, number)

  // Every household chooses afresh, from this year's prices and the rival's usual one. Matching
  // then changes just the choices that it should, and none in year 1.
  spec usual = market.choices_at(result.prices)
  claim is_town_at(usual, market, result.prices) and result.choices.size == town.size
  claim if is_matching and number > 1 {
    every place, choice in result.choices {
      follows_matching(
        choices_in(market, rates, number - 1, is_matching)[place].policy,
        usual[place],
        choice,
      )
    }
  } else {
    identical(result.choices, usual)
  }

  claim identical(result.book, Book.of(result.choices, :you))

  // Year 1 is the market itself, and each later one is compared with the year just before it.
  claim if number == 1 {
    identical(result.choices, market.choices()) and result.bridge is none
  } else {
    result.bridge is some(bridge)
      and identical(
        bridge,
        Bridge.between(choices_in(market, rates, number - 1, is_matching), result.choices),
      )
  }

  claim identical(result.choices, choices_in(market, rates, number, is_matching))

  // The plan and its movers' amounts add up to the year's expected profit.
  claim if result.bridge is some(it) and market.higher_deductible?.deductible != :standard {
    it.plan + it.leavers.amount + it.joiners.amount + it.switchers.amount == result.book.profit
  }

  // If the prices are last year's, nobody leaves, joins or switches.
  claim if result.bridge is some(it) and result.prices == rates.prices(market, number - 1) {
    every move in it.moves { move == :unmoved }
  }

  choices = choices_in(market, rates, number, is_matching)
  bridge = if number == 1 {
    none
  } else {
    Bridge.between(choices_in(market, rates, number - 1, is_matching), choices)
  }

  Year {
    number,
    prices: rates.prices(market, number),
    choices,
    book: Book.of(choices, :you),
    bridge,
  }
}

// Those who were with you the year before this index, and aren't now. Before year 1 that's
// everyone.
spec fn gone(history: [Year], index: Int) -> Int {
  if index == 0 {
    return town.size - history[0].choices.count(it => it.is_with(:you))
  }

  lost(history[index - 1].choices, history[index].choices, town.size)
}

pub fn years(market: Market, rates: Rates, is_matching: Bool = false) -> List<Year> {
  claim result.size == 5
  claim every i, year in result { identical(year, Year.of(market, rates, i + 1, is_matching)) }
  claim every i, year in result { year.departures() == gone(result, i) }

  List.filled_by(last_year, i => Year.of(market, rates, i + 1, is_matching))
}

// Nothing is taken off for joiners. In year 1 it's all who don't insure with you.
pub fn Year.departures(self) -> Int {
  @bridge?.leavers.households else (town.size - @book.policies)
}

// What the spiral test is given.
pub fn readings(history: [Year]) -> List<Reading> {
  claim result.size == history.size
  claim every i, year in history {
    result[i].departures == year.departures() and result[i].break_even == year.book.break_even()
  }

  history.map(it => Reading { departures: it.departures(), break_even: it.book.break_even() })
}
