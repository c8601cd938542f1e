// A slow, plain model of the essay, written from README.md, for the page tests to compare with.
// It works in whole cents, and takes nothing from the rules but the town's raw numbers. Keep it
// that way: if it called the code that it checks, one slip would change both.
import ./rules/town

pub data Family { house: Int, name: Text, chance: Int, peace_of_mind: Int, budget: Int? }

pub fn families() -> List<Family> {
  town.households.map(it => Family {
    house: it.id,
    name: it.name,
    chance: it.chance,
    peace_of_mind: it.peace_of_mind,
    budget: it.budget?.units,
  })
}

// A deductible is given in dollars.
pub fn Family.claims(self, deductible: Int = 500) -> Int { @chance * (12_000 - deductible) / 100 }

fn Family.worth(self, deductible: Int) -> Int {
  percent_kept = match deductible {
    500 => 100
    2_000 => 97
    4_000 => 89
    6_000 => 75
    else => panic("there's no such deductible")
  }

  @claims(deductible) + @peace_of_mind * percent_kept
}

pub fn Family.limit(self, deductible: Int = 500) -> Int {
  min(@worth(deductible), @budget else Int.max_value())
}

pub data Year { premium: Int, departures: Int, pool: List<Family> }

pub fn Year.profit(self) -> Int { @pool.sum(it => @premium - it.claims()) }

// This panics on an empty pool, which none of the reader's premiums leads to.
pub fn Year.break_even(self) -> Int { @pool.sum(it => it.claims()).ceil_div(@pool.size) }

// Year 0 is the old scheme, so each of the others has its renewal's number.
pub fn years(first_premium: Int) -> List<Year> {
  var story: List<Year> = [Year { premium: 80_000, departures: 0, pool: families() }]
  loop {
    last = copy story[story.size - 1]
    if story.size > 1 and last.profit() >= 0 { return story }
    premium = if story.size == 1 { first_premium } else { last.break_even() }
    pool = last.pool.filter(it => premium <= it.limit())
    story.push(Year { premium, departures: last.pool.size - pool.size, pool })
  }
}

// The margins and the discount are percentages. `higher_deductible` is an amount and a discount.
pub data Design {
  cuts: List<Int>,
  margin: Int,
  rival_margin: Int? = none,
  higher_deductible: (Int, Int)? = none,
  // The rate changes so far: a list for each year from year 2, with a percentage for each band.
  changes: List<List<Int>> = [],
  is_matching: Bool = false,
}

pub data Policy {
  is_rivals: Bool = false,
  premium: Int,
  deductible: Int = 500,
  is_matched: Bool = false,
}

// A cut at 12 falls between Nos. 12 and 13.
pub fn Design.band_price(self, house: Int) -> Int {
  band = families().filter(it => @cuts.all(cut => (it.house <= cut) == (house <= cut)))
  var dollars = (band.sum(it => it.claims()) * (100 + @margin)).ceil_div(band.size * 10_000)
  for year in @changes {
    dollars += (dollars * year[@cuts.count(cut => cut < house)]).ceil_div(100)
    if dollars > 3_500 { dollars = 3_500 }
  }

  dollars * 100
}

pub fn Design.offers(self, family: Family) -> List<Policy> {
  price = @band_price(family.house)
  var offers: List<Policy> = [Policy { premium: price }]
  if @higher_deductible is some((deductible, discount)) {
    offers.push(Policy { premium: price - price * discount / 100, deductible })
  }

  if @rival_margin is some(margin) {
    premium = family.claims() + (family.claims() * margin).ceil_div(100)
    offers.push(Policy { is_rivals: true, premium })
  }

  offers
}

pub fn Design.policy(self, family: Family) -> Policy? {
  best = try family.pick(@offers(family))
  if not (@is_matching and best.is_rivals and @changes.size > 0) { return best }
  last_year = Design { ..self, changes: @changes[..@changes.size - 1] }
  held = last_year.your_policy(family) else return best

  // You offer it last year's policy at the rival's price, and it still takes its best offer.
  matched = Policy { premium: best.premium, deductible: held.deductible, is_matched: true }
  family.pick([matched, best])
}

fn Family.pick(self, offers: [Policy]) -> Policy? {
  // The sort is stable, so a tie goes to the earlier offer.
  offers
    .filter(it => it.premium <= @limit(it.deductible))
    .sorted_by(it => it.premium - @worth(it.deductible))
    .first()
}

// A year of the rate review. Each kind of mover has its houses' numbers, and its amount.
pub data Reviewed {
  design: Design,
  customers: Int = 0,
  uninsured: Int = 0,
  claims: Int = 0,
  profit: Int = 0,
  plan: Int = 0,
  leavers: (List<Int>, Int) = ([], 0),
  joiners: (List<Int>, Int) = ([], 0),
  switchers: (List<Int>, Int) = ([], 0),
}

pub fn Reviewed.departures(self) -> Int {
  if @design.changes.is_empty() { 48 - @customers } else { @leavers.0.size }
}

pub fn Reviewed.break_even(self) -> Int? {
  if @customers == 0 { none } else { @claims.ceil_div(@customers) }
}

fn Design.your_policy(self, family: Family) -> Policy? {
  held = try @policy(family)
  if held.is_rivals { none } else { held }
}

pub fn Design.in_year(self, number: Int) -> Reviewed {
  design = Design { ..self, changes: @changes[..number - 1] }
  last_year = Design { ..self, changes: @changes[..max(number - 2, 0)] }
  var year = Reviewed { design }
  for family in families() {
    (was, now) = (last_year.your_policy(family), design.your_policy(family))
    var planned = 0, profit = 0
    if was is some(held) {
      planned = design.offers(family)[if held.deductible == 500 { 0 } else { 1 }].premium
        - family.claims(held.deductible)
    }

    if now is some(held) {
      profit = held.premium - family.claims(held.deductible)
      if held.is_matched { planned = profit }
      year.customers += 1
      year.claims += family.claims(held.deductible)
    }

    if design.policy(family) is none { year.uninsured += 1 }
    year.plan += planned
    year.profit += profit
    if was?.deductible == now?.deductible { continue }
    edit movers = if now is none {
      year.leavers
    } else if was is none {
      year.joiners
    } else {
      year.switchers
    }

    movers.0.push(family.house)
    movers.1 += profit - planned
  }

  year
}

// The year in which a spiral is declared, given all five.
pub fn spiral_in(review: [Reviewed]) -> Int? {
  for number in 3..=5 {
    run = review[number - 3..number]
    prices = run.filter_map(it => it.break_even())
    if prices.size == 3
        and prices[0] < prices[1] < prices[2]
        and run[0].departures() < run[1].departures() < run[2].departures() {
      return number
    }
  }

  none
}

// Writes "−$1,234.50".
pub fn exact(cents: Int) -> Text {
  var digits = cents.abs().zero_pad(3)
  var text = ".{digits[digits.size - 2..]}"
  digits.truncate(digits.size - 2)
  while digits.size > 3 {
    text = ",{digits[digits.size - 3..]}{text}"
    digits.truncate(digits.size - 3)
  }

  "{if cents < 0 { "−" } else { "" }}${digits}{text}"
}

// The same, as it's written in a sentence.
pub fn brief(cents: Int) -> Text { exact(cents).replace(".00", "") }
