// The rate review: one market over five years, as the bands' prices are changed.
import ./bands { most_bands }
import ./book { Book, claims_on, premium_to }
import ./bridge { Bridge, lost }
import ./choice { Choice, has_distinct_policies }
import ./market { Market, is_town_at, is_usual, quotes_its_house, rival_price }
import ./matching { follows_matching, match_all }
import ./money { Usd }
import ./rates { Rates, YearNumber, last_year }
import ./spiral { Reading }
import ./town

pub data Year {
  key number: Int,
  prices: List<Usd>,
  choices: List<Choice>,
  book: Book,
  // Year 1 has no plan.
  bridge: Bridge?,
}

// What the households would choose this year if you didn't match the rival.
fn usual_in(market: Market, rates: Rates, number: YearNumber) -> List<Choice> {
  market.choices_at(rates.prices(market, number))
}

fn choices_in(market: Market, rates: Rates, number: YearNumber, is_matching: Bool) -> List<Choice> {
  claim result.size == town.size
  claim if number == 1 or not is_matching {
    identical(result, usual_in(market, rates, number))
  } else {
    every place in 0..town.size {
      follows_matching(
        choices_in(market, rates, number - 1, is_matching)[place].policy,
        usual_in(market, rates, number)[place],
        result[place],
      )
    }
  }

  claim every choice in result {
    market.higher_deductible?.deductible == :standard or has_distinct_policies(choice)
  }

  decreases number

  usual = usual_in(market, rates, number)
  if number == 1 or not is_matching { return usual }
  match_all(choices_in(market, rates, number - 1, is_matching), usual)
}

pub fn Year.of(market: Market, rates: Rates, number: YearNumber, is_matching: Bool) -> Year {
  claim result.number == number and result.prices == rates.prices(market, number)

  // Every household chooses afresh, from this year's prices and the rival's usual one. Matching
  // then changes just the choices that it should, and none in year 1.
  spec usual = market.choices_at(result.prices)
  claim is_town_at(usual, market, result.prices) and result.choices.size == town.size
  claim if is_matching and number > 1 {
    every place, choice in result.choices {
      follows_matching(
        choices_in(market, rates, number - 1, is_matching)[place].policy,
        usual[place],
        choice,
      )
    }
  } else {
    identical(result.choices, usual)
  }

  claim identical(result.book, Book.of(result.choices, :you))

  // Year 1 is the market itself, and each later one is compared with the year just before it.
  claim if number == 1 {
    identical(result.choices, market.choices()) and result.bridge is none
  } else {
    result.bridge is some(bridge)
      and identical(
        bridge,
        Bridge.between(choices_in(market, rates, number - 1, is_matching), result.choices),
      )
  }

  claim identical(result.choices, choices_in(market, rates, number, is_matching))

  // The plan and its movers' amounts add up to the year's expected profit.
  claim if result.bridge is some(it) and market.higher_deductible?.deductible != :standard {
    it.plan + it.leavers.amount + it.joiners.amount + it.switchers.amount == result.book.profit
  }

  // If the prices are last year's, nobody leaves, joins or switches.
  claim if result.bridge is some(it) and result.prices == rates.prices(market, number - 1) {
    every move in it.moves { move == :unmoved }
  }

  choices = choices_in(market, rates, number, is_matching)
  bridge = if number == 1 {
    none
  } else {
    Bridge.between(choices_in(market, rates, number - 1, is_matching), choices)
  }

  Year {
    number,
    prices: rates.prices(market, number),
    choices,
    book: Book.of(choices, :you),
    bridge,
  }
}

pub fn years(market: Market, rates: Rates, is_matching: Bool = false) -> List<Year> {
  claim result.size == 5
  claim every i, year in result { identical(year, Year.of(market, rates, i + 1, is_matching)) }
  claim every i, year in result { year.departures() == gone(result, i) }

  List.filled_by(last_year, i => Year.of(market, rates, i + 1, is_matching))
}

// Nothing is taken off for joiners. In year 1 it's all who don't insure with you.
pub fn Year.departures(self) -> Int {
  @bridge?.leavers.households else (town.size - @book.policies)
}

// What the spiral test is given.
pub fn readings(history: [Year]) -> List<Reading> {
  claim result.size == history.size
  claim every i, year in history {
    result[i].departures == year.departures() and result[i].break_even == year.book.break_even()
  }

  history.map(it => Reading { departures: it.departures(), break_even: it.book.break_even() })
}

// A matched household pays you exactly the rival's price for its house, so you never keep it at a
// loss. It isn't a leaver, a joiner or a switcher.
pub proof fn matched_pay_the_rivals_price(
  market: Market,
  rates: Rates,
  number: YearNumber,
  is_matching: Bool,
  place: Int,
) {
  require 0 <= place < town.size
  claim if Year.of(market, rates, number, is_matching) returns year
      and year.choices[place].is_matched() {
    is_matching
      and market.rival_margin is some(margin)
      and premium_to(year.choices[place], :you) == rival_price(town.households[place], margin)
      and premium_to(year.choices[place], :you) >= claims_on(year.choices[place], :you)
      and year.bridge is some(bridge)
      and bridge.moves[place] == :unmoved
  }

  prove if usual_in(market, rates, number) returns usual {
    quotes_its_house(usual[place], market)
      and is_usual(usual[place])
      and usual[place].household == town.households[place]
  }

  prove if Year.of(market, rates, number, is_matching) returns year
      and year.choices[place].is_matched() {
    usual_in(market, rates, number)[place].policy is some(quote)
      and quote.insurer == :rival
      and usual_in(market, rates, number)[place].offers.has(quote)
      and year.choices[place].policy?.premium == quote.premium
  }
}

// Matched or not, a household pays the same for the same cover, or is uninsured either way.
pub proof fn matching_costs_no_household(
  market: Market,
  rates: Rates,
  number: YearNumber,
  place: Int,
) {
  require 0 <= place < town.size
  claim if Year.of(market, rates, number, true) returns on
      and Year.of(market, rates, number, false) returns off {
    on.choices[place].policy?.premium == off.choices[place].policy?.premium
      and on.choices[place].policy?.deductible == off.choices[place].policy?.deductible
  }
}

// The switch changes nothing in year 1, or in any year if there's no rival.
pub proof fn matching_needs_a_renewal_and_a_rival(
  market: Market,
  rates: Rates,
  number: YearNumber,
) {
  require number == 1 or market.rival_margin is none
  claim if Year.of(market, rates, number, true) returns on
      and Year.of(market, rates, number, false) returns off {
    identical(on, off)
  }

  same_either_way(market, rates, number)
}

proof fn same_either_way(market: Market, rates: Rates, number: YearNumber) {
  require number == 1 or market.rival_margin is none
  claim if choices_in(market, rates, number, true) returns on
      and choices_in(market, rates, number, false) returns off {
    identical(on, off)
  }
}

// Nothing in a year depends on the changes for the years after it.
pub proof fn later_changes_alter_nothing(
  market: Market,
  a: Rates,
  b: Rates,
  number: YearNumber,
  is_matching: Bool,
) {
  require agree_until(a, b, number)
  claim if Year.of(market, a, number, is_matching) returns one
      and Year.of(market, b, number, is_matching) returns other {
    identical(one, other)
  }

  // A year is made from its own prices and last year's choices, and nothing else.
  same_prices(market, a, b, number)
  if number > 1 { same_choices(market, a, b, number - 1, is_matching) }
}

spec fn agree_until(a: Rates, b: Rates, number: YearNumber) -> Bool {
  every year in 2..=number {
    every band in 0..most_bands { a.change(year, band) == b.change(year, band) }
  }
}

proof fn same_prices(market: Market, a: Rates, b: Rates, number: YearNumber) {
  require agree_until(a, b, number)
  claim if a.prices(market, number) returns one and b.prices(market, number) returns other {
    identical(one, other)
  }

  if number > 1 { same_prices(market, a, b, number - 1) }
}

proof fn same_choices(market: Market, a: Rates, b: Rates, number: YearNumber, is_matching: Bool) {
  require agree_until(a, b, number)
  claim if choices_in(market, a, number, is_matching) returns one
      and choices_in(market, b, number, is_matching) returns other {
    identical(one, other)
  }

  same_prices(market, a, b, number)
  if number > 1 { same_choices(market, a, b, number - 1, is_matching) }
}

// Those who were with you the year before this index, and aren't now. Before year 1 that's
// everyone.
spec fn gone(history: [Year], index: Int) -> Int {
  if index == 0 {
    return town.size - history[0].choices.count(it => it.is_with(:you))
  }

  lost(history[index - 1].choices, history[index].choices, town.size)
}

// Both measures are higher in the year with this number than in the year before it.
spec fn is_worse(history: [Year], number: Int) -> Bool {
  2 <= number <= history.size
    and gone(history, number - 2) < gone(history, number - 1)
    and history[number - 2].book.break_even() is some(was)
    and history[number - 1].book.break_even() is some(now)
    and was < now
}

// Both rises are there to see in the households' own choices, and no earlier pair is passed over.
pub proof fn spiral_takes_two_rises(market: Market, rates: Rates, is_matching: Bool) {
  spec history = years(market, rates, is_matching: is_matching)
  spec declared = spiral.declared_at(readings(history))
  claim if declared is some(number) { is_worse(history, number - 1) and is_worse(history, number) }
  claim every earlier in 1..(declared else (history.size + 1)) {
    not (is_worse(history, earlier - 1) and is_worse(history, earlier))
  }
}
