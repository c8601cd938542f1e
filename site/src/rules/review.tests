import ../model { Design }
import ./bands { Bands }
import ./bridge { Move, Movers }
import ./household { Deductible }
import ./market { HigherDeductible, Percent }
import ./rates { Change }

const first_market = Market {
  bands: Bands.at([24, 36, 42]),
  margin: 10,
  rival_margin: 15,
  higher_deductible: HigherDeductible { deductible: :high, discount: 30 },
}

// These figures are requirements, and weren't copied from the code's answers.
test "5% on every band turns a profit by year 3, on a book that keeps shrinking" {
  history = years(first_market, Rates())
  expect history.map(it => it.departures()) == [22, 5, 2, 5, 5]
  expect history.map(it => it.book.profit) == [-719.05, -261.70, 353.50, 283, 246.75]
  expect history[0].bridge is none and history[1].bridge?.plan == 349.75
  expect spiral.declared_at(readings(history)) is none
}

test "joiners don't make up for departures, and a spiral can come while the loss shrinks" {
  var rates = Rates()
  rates.set(2, 0, 1, -10)
  rates.set(2, 1, 2, 15)
  history = years(Market { ..first_market, bands: Bands.at([24]) }, rates)
  expect history.map(it => it.book.policies) == [24, 27, 24, 20, 17]
  expect history.map(it => it.departures()) == [24, 2, 3, 4, 3]
  expect spiral.declared_at(readings(history)) == 4
  expect history[3].book.profit > history[2].book.profit
}

fn matched(year: Year) -> List<Int> {
  year.choices.filter(it => it.is_matched()).map(it => it.household.id)
}

// These figures were worked out by a separate program.
test "a customer on the higher deductible isn't kept on it at the rival's price for full cover" {
  history = years(first_market, Rates(), is_matching: true)
  (before, after) = (history[2].choices[39], history[3].choices[39])
  expect before.is_with(:you) and before.policy?.deductible == :high
  expect after.is_with(:rival) and after.policy?.premium == 1_651.81
  expect after.household.limit(:high) == 1_368.55
  expect matched(history[3]) == [12, 13, 14, 15, 16, 31, 32]
  expect history.map(it => it.departures()) == [22, 2, 0, 3, 1]
  expect history.map(it => it.book.profit) == [-719.05, -117.31, 656.43, 754.47, 1_008.04]
}

type Cut = Int where 0 <= it <= 48
type Higher = Deductible where it != :standard

fn as_modeled(bridge: Bridge, move: Move, movers: Movers) -> (List<Int>, Int) {
  houses = town.households.map(it => it.id).filter(id => bridge.moves[id - 1] == move)
  expect movers.households == houses.size
  (houses, movers.amount.units)
}

test "every year agrees with the plain model" (
  cuts: List<Cut>,
  margin: Percent,
  rival_margin: Percent?,
  deductible: Higher,
  discount: Percent,
  changes: [[Change; 6]; 4],
) {
  set_time_limit(120s)
  is_matching = each(false, true)
  var rates = Rates()
  for i, row in changes {
    for band, change in row { rates.set(i + 2, band, band + 1, change) }
  }

  bands = Bands.at(cuts.map(cut => Int(cut)))
  higher_deductible = HigherDeductible { deductible, discount }
  history = years(
    Market { bands, margin, rival_margin, higher_deductible },
    rates,
    is_matching: is_matching,
  )
  design = Design {
    cuts: bands.cuts,
    margin,
    rival_margin: rival_margin.map(it => Int(it)),
    higher_deductible: (deductible.amount, Int(discount)),
    changes: changes.map(row => row.map(it => Int(it))),
    is_matching,
  }

  modeled = history.map(it => design.in_year(it.number))
  expect spiral.declared_at(readings(history)) == model.spiral_in(modeled)
  for i, year in history {
    expected = modeled[i]
    expect year.prices.map(it => it.units)
      == bands.list().map(it => expected.design.band_price(it.to))
    expect (year.book.policies, year.book.profit.units) == (expected.customers, expected.profit)
    expect year.departures() == expected.departures()
    policies = model.families().map(family => expected.design.policy(family))
    expect year.choices.map(it => (it.policy?.premium.units, it.is_matched()))
      == policies.map(it => (it?.premium, it?.is_matched == true))
    bridge = year.bridge else continue
    expect bridge.plan.units == expected.plan
    expect as_modeled(bridge, :left, bridge.leavers) == expected.leavers
    expect as_modeled(bridge, :joined, bridge.joiners) == expected.joiners
    expect as_modeled(bridge, :switched, bridge.switchers) == expected.switchers
  }
}
