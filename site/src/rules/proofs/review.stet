// What's proved of the rate review as a whole: of matching, of later changes and of its spiral.
part of review

// A matched household pays you exactly the rival's price for its house, so you never keep it at a
// loss. It isn't a leaver, a joiner or a switcher.
pub proof fn matched_pay_the_rivals_price(
  market: Market,
  rates: Rates,
  number: YearNumber,
  is_matching: Bool,
  place: Int,
) {
  require 0 <= place < town.size
  claim if Year.of(market, rates, number, is_matching) returns year
      and year.choices[place].is_matched() {
    is_matching
      and market.rival_margin is some(margin)
      and premium_to(year.choices[place], :you) == rival_price(town.households[place], margin)
      and premium_to(year.choices[place], :you) >= claims_on(year.choices[place], :you)
      and year.bridge is some(bridge)
      and bridge.moves[place] == :unmoved
  }

  prove if usual_in(market, rates, number) returns usual {
    quotes_its_house(usual[place], market)
      and is_usual(usual[place])
      and usual[place].household == town.households[place]
  }

  prove if Year.of(market, rates, number, is_matching) returns year
      and year.choices[place].is_matched() {
    usual_in(market, rates, number)[place].policy is some(quote)
      and quote.insurer == :rival
      and usual_in(market, rates, number)[place].offers.has(quote)
      and year.choices[place].policy?.premium == quote.premium
  }
}

// Matched or not, a household pays the same for the same cover, or is uninsured either way.
pub proof fn matching_costs_no_household(
  market: Market,
  rates: Rates,
  number: YearNumber,
  place: Int,
) {
  require 0 <= place < town.size
  claim if Year.of(market, rates, number, true) returns on
      and Year.of(market, rates, number, false) returns off {
    on.choices[place].policy?.premium == off.choices[place].policy?.premium
      and on.choices[place].policy?.deductible == off.choices[place].policy?.deductible
  }
}

// The switch changes nothing in year 1, or in any year if there's no rival.
pub proof fn matching_needs_a_renewal_and_a_rival(
  market: Market,
  rates: Rates,
  number: YearNumber,
) {
  require number == 1 or market.rival_margin is none
  claim if Year.of(market, rates, number, true) returns on
      and Year.of(market, rates, number, false) returns off {
    identical(on, off)
  }

  same_either_way(market, rates, number)
}

proof fn same_either_way(market: Market, rates: Rates, number: YearNumber) {
  require number == 1 or market.rival_margin is none
  claim if choices_in(market, rates, number, true) returns on
      and choices_in(market, rates, number, false) returns off {
    identical(on, off)
  }
}

// Nothing in a year depends on the changes for the years after it.
pub proof fn later_changes_alter_nothing(
  market: Market,
  a: Rates,
  b: Rates,
  number: YearNumber,
  is_matching: Bool,
) {
  require agree_until(a, b, number)
  claim if Year.of(market, a, number, is_matching) returns one
      and Year.of(market, b, number, is_matching) returns other {
    identical(one, other)
  }

  // A year is made from its own prices and last year's choices, and nothing else.
  same_prices(market, a, b, number)
  if number > 1 { same_choices(market, a, b, number - 1, is_matching) }
}

spec fn agree_until(a: Rates, b: Rates, number: YearNumber) -> Bool {
  every year in 2..=number {
    every band in 0..most_bands { a.change(year, band) == b.change(year, band) }
  }
}

proof fn same_prices(market: Market, a: Rates, b: Rates, number: YearNumber) {
  require agree_until(a, b, number)
  claim if a.prices(market, number) returns one and b.prices(market, number) returns other {
    identical(one, other)
  }

  if number > 1 { same_prices(market, a, b, number - 1) }
}

proof fn same_choices(market: Market, a: Rates, b: Rates, number: YearNumber, is_matching: Bool) {
  require agree_until(a, b, number)
  claim if choices_in(market, a, number, is_matching) returns one
      and choices_in(market, b, number, is_matching) returns other {
    identical(one, other)
  }

  same_prices(market, a, b, number)
  if number > 1 { same_choices(market, a, b, number - 1, is_matching) }
}

// Both measures are higher in the year with this number than in the year before it.
spec fn is_worse(history: [Year], number: Int) -> Bool {
  2 <= number <= history.size
    and gone(history, number - 2) < gone(history, number - 1)
    and history[number - 2].book.break_even() is some(was)
    and history[number - 1].book.break_even() is some(now)
    and was < now
}

// Both rises are there to see in the households' own choices, and no earlier pair is passed over.
pub proof fn spiral_takes_two_rises(market: Market, rates: Rates, is_matching: Bool) {
  spec history = years(market, rates, is_matching: is_matching)
  spec declared = spiral.declared_at(readings(history))
  claim if declared is some(number) { is_worse(history, number - 1) and is_worse(history, number) }
  claim every earlier in 1..(declared else (history.size + 1)) {
    not (is_worse(history, earlier - 1) and is_worse(history, earlier))
  }
}
