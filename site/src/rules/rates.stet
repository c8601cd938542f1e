// The rate review's changes, and what they do to the bands' prices from year to year.
import json { Json }
import ./bands { most_bands }
import ./market { Market }
import ./money { Usd }

pub const last_year = 5
pub const lowest_change = -20
pub const highest_change = 30
pub const first_change = 5
pub const highest_price: Usd = 3_500

pub type YearNumber = Int where 1 <= it <= last_year

// A percentage of last year's price.
pub type Change = Int where lowest_change <= it <= highest_change

// A row for each year after the first. It has a change for every band that there could be, counted
// from the hill, so that redrawing the bands loses none.
pub type Rates {
  changes: [[Change; most_bands]; last_year - 1] = [[first_change; most_bands]; last_year - 1],
}

pub Rates is Json

pub fn Rates.new() -> Rates {
  claim every year in 2..=last_year {
    every band in 0..most_bands { result.change(year, band) == 5 }
  }

  Rates {}
}

pub fn Rates.change(self, year: Int, band: Int) -> Change {
  require 2 <= year <= last_year and 0 <= band < most_bands

  @changes[year - 2][band]
}

// Gives one change to the bands at `from..to`, in this year.
pub fn Rates.set(edit self, year: Int, from: Int, to: Int, change: Change) {
  require 2 <= year <= last_year and 0 <= from <= to <= most_bands

  // No other year's or band's is touched.
  claim every other in 2..=last_year {
    every band in 0..most_bands {
      @change(other, band)
        == if other == year and from <= band < to { change } else { (old self).change(other, band) }
    }
  }

  for band in from..to { @changes[year - 2][band] = change }
}

pub fn repriced(price: Usd, change: Change) -> Usd {
  // It's the changed price, rounded up to a dollar, unless that's over $3,500.
  spec wanted = price.units * (100 + change)
  claim result.units % 100 == 0 and result <= 3_500
  claim if wanted > 350_000 * 100 {
    result == 3_500
  } else {
    (result.units - 100) * 100 < wanted <= result.units * 100
  }

  // Rounding never turns a cut into a rise, or moves a price that was left alone.
  claim if 0 <= price <= 3_500 and price.units % 100 == 0 {
    (change > 0 or result <= price) and (change < 0 or result >= price)
  }

  min(Usd((price.units * (100 + change)).ceil_div(100 * 100)), highest_price)
}

// The bands' prices in this year, from left to right.
pub fn Rates.prices(self, market: Market, year: YearNumber) -> List<Usd> {
  claim result.size == market.bands.list().size
  claim if year == 1 {
    result == market.prices()
  } else {
    every band, price in result {
      price == repriced(@prices(market, year - 1)[band], @change(year, band))
    }
  }

  decreases year

  if year == 1 { return market.prices() }
  before = @prices(market, year - 1)
  List.filled_by(before.size, band => repriced(before[band], @change(year, band)))
}
