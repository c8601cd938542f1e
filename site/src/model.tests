// A slow, plain model of the essay, written from README.md, for the page tests to compare with.
// It works in whole cents, and takes nothing from the rules but the town's raw numbers. Keep it
// that way: if it called the code that it checks, one slip would change both.
import ./rules/town

pub data Family { house: Int, chance: Int, peace_of_mind: Int, budget: Int? }

pub fn families() -> List<Family> {
  town.households.map(it => Family {
    house: it.id,
    chance: it.chance,
    peace_of_mind: it.peace_of_mind,
    budget: it.budget?.units,
  })
}

// A deductible is given in dollars.
pub fn Family.claims(self, deductible: Int = 500) -> Int { @chance * (12_000 - deductible) / 100 }

fn Family.worth(self, deductible: Int) -> Int {
  percent_kept = match deductible {
    500 => 100
    2_000 => 97
    4_000 => 89
    6_000 => 75
    else => panic("there's no such deductible")
  }

  @claims(deductible) + @peace_of_mind * percent_kept
}

fn Family.accepts(self, premium: Int, deductible: Int = 500) -> Bool {
  premium <= @worth(deductible) and premium <= (@budget else premium)
}

pub data Year { premium: Int, departures: Int, pool: List<Family> }

pub fn Year.profit(self) -> Int { @pool.sum(it => @premium - it.claims()) }

// This panics on an empty pool, which none of the reader's premiums leads to.
pub fn Year.break_even(self) -> Int { @pool.sum(it => it.claims()).ceil_div(@pool.size) }

// Year 0 is the old scheme, so each of the others has its renewal's number.
pub fn years(first_premium: Int) -> List<Year> {
  var story: List<Year> = [Year { premium: 80_000, departures: 0, pool: families() }]
  loop {
    last = copy story[story.size - 1]
    if story.size > 1 and last.profit() >= 0 { return story }
    premium = if story.size == 1 { first_premium } else { last.break_even() }
    pool = last.pool.filter(it => it.accepts(premium))
    story.push(Year { premium, departures: last.pool.size - pool.size, pool })
  }
}

// Writes "−$1,234.50".
pub fn exact(cents: Int) -> Text {
  var digits = cents.abs().zero_pad(3)
  var text = ".{digits[digits.size - 2..]}"
  digits.truncate(digits.size - 2)
  while digits.size > 3 {
    text = ",{digits[digits.size - 3..]}{text}"
    digits.truncate(digits.size - 3)
  }

  "{if cents < 0 { "−" } else { "" }}${digits}{text}"
}

// The same, as it's written in a sentence.
pub fn brief(cents: Int) -> Text { exact(cents).replace(".00", "") }
