import test_tabs { BrowserTab, css, open_tab }
import ../helpers { column, drawn_dollars, houses, read, sums }
import ../model { Year, brief, exact }

with test_tabs

test "scrolling through the renewals shows who has left, and the books to the cent" {
  tab = open_tab("/")
  read(tab, "renewal-1")
  expect houses(tab, ".on-uninsured") == [1, 2, 3, 5, 9, 16]
  expect tab.texts(css(".street")) == ["Insured with you 42", "Uninsured 6"]
  expect sums(tab) == ["$33,600.00", "$36,196.25", "−$2,596.25"]
  expect drawn_dollars(tab, "{column(1)} .margin", "height") == "0.00"

  read(tab, "renewal-2")
  expect sums(tab) == ["$28,440.06", "$33,314.35", "−$4,874.29"]
  expect drawn_dollars(tab, ".price", "bottom") == "861.82"
  expect drawn_dollars(tab, ".earlier-price", "bottom") == "800.00"

  read(tab, "renewal-6")
  expect tab.count(css(".earlier-price")) == 5
  expect houses(tab, ".on-insured") == [43, 44, 45, 46, 47, 48]
  expect sums(tab) == ["$13,248.00", "$13,248.00", "$0.00"]
}

test "the text says what happened at each renewal" {
  tab = open_tab("/")
  expect tab.texts(css("[id^=step-renewal] h2")) == [
    "6 households walk away",
    "At $861.82, 9 leave",
    "At $1,009.53, 16 leave",
    "At $1,499.88, 7 leave",
    "At $1,893.13, 4 leave",
    "At $2,208, nobody leaves",
  ]

  expect tab.texts(css(".account strong")) == [
    "Your $556.95 profit on paper is really a $2,596.25 loss.",
    "The higher price deepens your loss, from $2,596.25 to $4,874.29.",
    "The higher price deepens your loss, from $4,874.29 to $8,335.79.",
    "You still lose $3,932.50, on a smaller book.",
    "You still lose $1,889.22, on a smaller book.",
    "The losses stop, with 6 households left.",
  ]

  expect tab.has_text(css("#step-renewal-2"), "$7,756.38 of premiums with them, and only $2,881.90")
  expect tab.has_text(
    css("#step-renewal-3"),
    "Lindqvist household. It cost $253 a year, and would have paid $928.",
  )
}

test "a new premium retells the story, at its own length" {
  tab = open_tab("/")
  read(tab, "premium")
  tab.type("Your premium", "600")
  expect tab.count(css(".account")) == 8
  expect tab.texts(css("#step-renewal-1 h2")) == ["Everyone stays"]
  expect tab.texts(css("#step-renewal-1 strong")) == ["You lose $9,043.05."]
  expect tab.texts(css("#step-renewal-2 strong"))
    == ["You still lose $2,648.10, on a smaller book."]

  read(tab, "renewal-8")
  tab.type("Your premium", "1400")
  expect tab.count(css(".account")) == 4
  expect tab.texts(css("#step-renewal-1 h2")) == ["36 households walk away"]
}

fn expect_chart(tab: BrowserTab, year: Year) {
  (premiums, claims) = (year.premium * year.pool.size, year.pool.sum(it => it.claims()))
  expect sums(tab) == [exact(premiums), exact(claims), exact(premiums - claims)]
  expect tab.texts(css(".price")) == [brief(year.premium)]
  expect tab.texts(css(".trend b"))
    == ["{year.departures}", brief(year.break_even()), brief(claims - premiums)]

  stayers = year.pool.map(it => ".lot.on-insured[data-house='{it.house}']")
  expect tab.count(css(stayers.join(", "))) == year.pool.size
  expect tab.count(css(".lot.on-uninsured")) == 48 - year.pool.size
}

test "the chart has each renewal's own book, and the last one's at the verdict" {
  set_time_limit(120s)
  tab = open_tab("/")
  for premium in [600, 930, 1_400] {
    tab.type("Your premium", "{premium}")
    years = model.years(premium * 100)
    for number in 1..years.size {
      read(tab, "renewal-{number}")
      expect_chart(tab, years[number])
    }

    read(tab, "verdict")
    expect_chart(tab, years[years.size - 1])
  }
}
