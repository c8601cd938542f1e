// The switch that matches the rival. The figures are requirements, unless a comment says otherwise.
// README.md has the rules that they follow from, under "Matching the rival".
import test_tabs { BrowserTab, css, wait }
import ../helpers {
  column, drawn_dollars, figures, houses, is_met, open_at, pick_bands, read, set_all, set_changes,
  sums, waterfall,
}

with test_tabs

const switch = "Match the rival at renewal"

fn sentence(tab: BrowserTab) -> Text { tab.texts(css(".matches")).join("") }

fn total(tab: BrowserTab) -> Text { tab.texts(css(".five-years .amount")).join("") }

fn tip(tab: BrowserTab, house: Int) -> Text {
  tab.attribute(css(column(house)), "data-tip") else panic("each house has a tooltip")
}

// This picks the houses whose tooltips say that they were matched.
const matched = "[data-tip$=' You matched the rival.']"

fn open_with_two_flat_years() -> BrowserTab {
  tab = open_at("review")
  for year in 4..=5 { set_all(tab, year, 0) }
  tab
}

test "three are matched in year 2, and the plan counts them at what they pay" {
  tab = open_with_two_flat_years()
  tab.click("Year 2")
  expect not tab.is_checked(switch) and sentence(tab) == "" and houses(tab, matched) == []
  tab.click(switch)
  expect sentence(tab) == "You matched the rival for 3 households in year 2."
  expect houses(tab, matched) == [12, 13, 14] and tab.texts(css(".price"))[0] == "$381"
  for (house, price) in [(12, "$362.37"), (13, "$370.30"), (14, "$374.27")] {
    expect tip(tab, house).ends_with(
      "Offered your $381, your discounted $266.70 and the rival's {price}. Pays you {price}. "
        + "You matched the rival."
    )
  }

  expect houses(tab, ".on-insured")[..3] == [12, 13, 14]
  expect drawn_dollars(tab, "{column(12)} .margin", "height") == "47.27"
  expect tab.count(css(".lot.left")) == 2
  for house in [39, 46] { expect tip(tab, house).ends_with("Has just left you.") }
  expect waterfall(tab) == [
    "Plan (26) $313.69",
    "Leavers (2) −$402.10",
    "Joiners (0) $0.00",
    "Switchers (1) −$28.90",
    "Outcome (24) −$117.31",
  ]
}

test "the switch alters neither year 1 nor an earlier chapter" {
  tab = open_at("review")
  tab.click("Year 1")
  earlier = css(".step:has(~ #step-review), .stage, .comparison tbody tr:not(:last-child)")
  before = tab.texts(earlier)
  tab.click(switch)
  expect tab.texts(earlier) == before and sums(tab)[2] == "−$719.05"
  expect sentence(tab) == "" and houses(tab, matched) == []
  read(tab, "deductible")
  expect sums(tab)[2] == "−$719.05" and houses(tab, matched) == []
}

test "the table, the challenge and the ending go by the matched prices, even after a reload" {
  set_time_limit(120s)
  tab = open_with_two_flat_years()
  tab.click(switch)
  for _ in 0..2 {
    for year in 3..=5 {
      tab.click("Year {year}")
      expect houses(tab, matched) == [12, 13, 14, 15, 31]
      expect sentence(tab) == "You matched the rival for 5 households in year {year}."
    }

    expect figures(tab, "Customers")[2..] == ["24", "24", "24"]
    expect figures(tab, "Expected profit")[2..] == ["$656.43", "$656.43", "$656.43"]
    expect figures(tab, "Departures") == ["22", "2", "0", "0", "0"]
    expect total(tab) == "$1,132.93" and is_met(tab)
    expect tab.texts(css(".comparison tbody tr"))[4] == "Rate review 30 0 14 4 24 $656.43"
    tab.click(css(".ledger button", text: "Rate review"))
    expect tab.texts(css(".ledger tbody tr"))
      .has("12 Brennan Insured with you $855.10 $362.37 $315.10 $47.27")
    read(tab, "review")
    tab.reload()
    wait(1s)
  }

  tab.click(switch)
  expect total(tab) == "$79.75" and not is_met(tab) and sentence(tab) == ""
}

test "a matched household goes back to its band's price once that's lower" {
  tab = open_with_two_flat_years()
  set_changes(tab, 3, [-10])
  tab.click(switch)
  expect tip(tab, 12).ends_with("Pays you $343.") and houses(tab, matched) == [31]
  expect sentence(tab) == "You matched the rival for 1 household in year 3."
  expect waterfall(tab) == [
    "Plan (24) $75.24",
    "Leavers (0) $0.00",
    "Joiners (2) $70.75",
    "Switchers (1) −$63.25",
    "Outcome (26) $82.74",
  ]
}

test "halves match more each year, and the reset button leaves the switch on" {
  tab = open_at("review")
  pick_bands(tab, "Halves")
  tab.click(switch)
  tab.click("Reset every year to +5%")
  expect tab.is_checked(switch)
  for (year, count) in [(2, 3), (3, 4), (4, 5), (5, 9)] {
    tab.click("Year {year}")
    expect sentence(tab) == "You matched the rival for {count} households in year {year}."
  }

  expect figures(tab, "Departures") == ["24", "1", "0", "1", "0"]
  expect waterfall(tab)[4] == "Outcome (22) −$2,376.35"
  expect tip(tab, 40).ends_with("Pays you $1,651.81. You matched the rival.")
}

test "with 30% on every band, the whole book ends up matched" {
  tab = open_at("review")
  for year in 2..=5 { set_all(tab, year, 30) }
  tab.click(switch)
  for year in 3..=5 {
    tab.click("Year {year}")
    expect sentence(tab) == "You matched the rival for 20 households in year {year}."
    expect (waterfall(tab)[0], waterfall(tab)[4])
      == ("Plan (20) $1,714.22", "Outcome (20) $1,714.22")
  }

  tab.click("Year 2")
  expect sentence(tab) == "You matched the rival for 16 households in year 2."
  expect waterfall(tab)[..2] == ["Plan (26) $4,271.58", "Leavers (6) −$2,886.40"]
  expect waterfall(tab)[4] == "Outcome (20) $1,385.18"
}

test "with no rival in town, nobody is matched and the spiral is still declared" {
  tab = open_at("review")
  tab.click("The rival is in town")
  pick_bands(tab, "One band")
  before = tab.texts(css(".five-years, .waterfall, .stage"))
  tab.click(switch)
  expect tab.texts(css(".five-years, .waterfall, .stage")) == before
  expect sentence(tab) == "You matched nobody in year 2."
  expect figures(tab, "Departures") == ["1", "2", "3", "7", "3"]
  expect tab.has_text(css(".spiral"), "A spiral is declared at year 3.")
}

// Matching No. 40 would break rule 1. rules/review.tests has the figures that show why.
test "the page says why a customer on the higher deductible still goes to the rival" {
  tab = open_at("review")
  tab.click(switch)
  tab.click("Year 4")
  expect tip(tab, 40).ends_with("Pays the rival $1,651.81. Has just left you.")
  expect sentence(tab)
    == "You matched the rival for 7 households in year 4. The rival still took 1 from your higher "
      + "deductible, since its price buys more cover."
}

test "settings that were saved before there was a switch still open, with it off" {
  tab = open_at("review")
  tab.store(:session, "rate_review", `{"year": 4}`)
  tab.reload()
  wait(1s)
  expect tab.texts(css("figcaption")) == ["Your book in year 4"] and not tab.is_checked(switch)
}

test "with the $2,000 deductible nobody is matched, and the five years don't change" {
  tab = open_at("review")
  tab.click(css("#step-deductible button", text: "$2,000"))
  before = tab.texts(css(".five-years"))
  tab.click(switch)
  expect tab.texts(css(".five-years")) == before and total(tab) == "−$12,214.90"
  tab.click("Year 3")
  expect sentence(tab)
    == "You matched nobody in year 3. The rival still took 4 from your higher deductible, since its "
      + "price buys more cover."
}
