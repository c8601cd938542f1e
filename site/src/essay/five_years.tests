import test_tabs { BrowserTab, css, wait }
import ../helpers { figures, is_met, open_at, open_phone, pick_bands, set_all, set_changes }

with test_tabs

fn rows(tab: BrowserTab) -> List<Text> { tab.texts(css(".five-years tbody tr")) }

fn finding(tab: BrowserTab) -> Text { tab.texts(css(".spiral-test")).join("") }

const no_spiral =
  "No spiral. That takes departures and the break-even price both rising, twice running."

test "at first there's no spiral, and a profit on nine customers doesn't meet the challenge" {
  tab = open_at("review")
  expect rows(tab) == [
    "1 26 22 2 $837.93 None −$719.05",
    "2 21 5 4 $837.72 $349.75 −$261.70",
    "3 19 2 4 $847.27 $617.90 $353.50",
    "4 14 5 6 $743.87 $1,186.90 $283.00",
    "5 9 5 7 $677.37 $825.70 $246.75",
  ]

  expect tab.texts(css(".five-years .total")) == ["Total profit over five years −$97.50"]
  expect finding(tab) == no_spiral and tab.count(css(".spiral")) == 0 and not is_met(tab)
}

test "one band without a rival spirals at year 3, though the loss has shrunk" {
  tab = open_at("review")
  tab.click("The rival is in town")
  pick_bands(tab, "One band")
  expect figures(tab, "Departures") == ["1", "2", "3", "7", "3"]
  expect figures(tab, "Expected profit")[2] == "−$7.85"
  expect tab.texts(css(".spiral")) == [
    "A spiral is declared at year 3. Departures (1 → 2 → 3) and the break-even price "
      + "($728.69 → $747.68 → $787.12) both rose twice running.",
  ]

  // It keeps 32 in year 5, but at a loss.
  expect figures(tab, "Customers")[4] == "32" and not is_met(tab)
}

test "halves spiral at year 4, with nothing taken off the departures for joiners" {
  tab = open_at("review")
  pick_bands(tab, "Halves")
  set_changes(tab, 2, [-10, 15])
  expect figures(tab, "Departures") == ["24", "2", "3", "4", "3"]
  expect figures(tab, "Break-even price")
    == ["$1,019.13", "$881.62", "$937.33", "$991.07", "$1,078.98"]
  expect finding(tab).starts_with("A spiral is declared at year 4. Departures (2 → 3 → 4) ")
}

test "an empty book has no break-even price, and no spiral" {
  tab = open_at("review")
  for year in 2..=5 { set_all(tab, year, 30) }
  expect rows(tab)[2..4] == ["3 0 4 8 None $992.50 $0.00", "4 0 0 8 None $0.00 $0.00"]
  expect finding(tab) == no_spiral and not is_met(tab)
}

test "the challenge can be met, and stays met after other bands and a reload" {
  tab = open_at("review")
  set_changes(tab, 2, [0, 14, 3, 3])
  for year in 3..=5 { set_all(tab, year, 0) }
  tab.click("Year 2")
  expect figures(tab, "Customers")[1..] == ["25", "25", "25", "25"]
  expect figures(tab, "Expected profit")[1..] == ["$122.35", "$122.35", "$122.35", "$122.35"]
  expect is_met(tab)

  before = tab.texts(css("#step-review"))
  pick_bands(tab, "One band")
  expect not is_met(tab)
  tab.reload()
  wait(1s)
  pick_bands(tab, "Your own")
  expect tab.texts(css("#step-review")) == before

  // It's year 5 that counts, whichever year is picked, and 24 is half the town.
  for (change, customers, met) in [(1, "24", true), (5, "22", false)] {
    set_changes(tab, 5, [change])
    tab.click("Year 2")
    expect (figures(tab, "Customers")[4], is_met(tab)) == (customers, met)
  }
}

test "the last three headings stand apart, on each touch screen" {
  set_time_limit(120s)
  tab = open_phone(390, 844)
  for width in [390, 320, 360, 375, 412, 430, 480, 600, 640, 900, 1180, 1440] {
    tab.resize(width, if width == 640 { 360 } else { 844 })
    headings = tab.bounding_boxes(css(".five-years thead th:nth-child(n + 5) > *"))
    for i in [1, 2] {
      expect headings[i].x - headings[i - 1].x - headings[i - 1].width >= 12.0
    }
  }
}

test "the largest losses fit the table and the waterfall, on each touch screen" {
  set_time_limit(120s)
  tab = open_phone(320, 568)
  tab.click(css("#step-deductible button", text: "One band"))
  tab.type(css("#step-bands [aria-label='Your margin']"), "0")
  for year in 2..=5 { set_all(tab, year, -20) }
  expect [figures(tab, "Break-even price")[0], figures(tab, "Planned profit")[4]].map(
    it => it.char_count()
  ) == [9, 11]
  for (width, height) in [(320, 568), (375, 553), (420, 800), (640, 360), (900, 700), (1180, 820)] {
    tab.resize(width, height)
    expect not tab.overflows_horizontally(css("html, #step-review :is(.record, .controls)"))
    expect tab.bounding_box(css(".total:first-child .track")).width >= 60.0
  }
}
