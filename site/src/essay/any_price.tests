import test_tabs { css, open_tab }
import ../helpers { read, style_number, sums }

test "the slider moves along the curve, and leaves the renewals alone" with test_tabs {
  tab = open_tab("/")
  read(tab, "any_price")
  tab.type("Try any price", "1400")
  expect sums(tab) == ["$16,800.00", "$21,042.70", "−$4,242.70"]

  // That's a third of the way across, and $6,242.70 down a scale of $12,000.
  expect style_number(tab, ".marker", "left").to_fixed(2) == "33.33"
  expect style_number(tab, ".marker", "top").to_fixed(2) == "52.02"
  expect (tab.attribute(css(".curve polyline"), "points") else "").contains(" 33.33,52.02 ")

  tab.type("Try any price", "3000")
  expect tab.texts(css(".street")) == ["Insured with you 0", "Uninsured 48"]
  expect sums(tab) == ["$0.00", "$0.00", "$0.00"]
  expect tab.value("Your premium") == "800"
}

// A pool earns the most at the limit of its next leaver, so those are the only prices to try.
test "no price makes money on more than six households, as the text says" {
  books = town.households.map(household => renewals.book_at(town.households, household.limit()))
  expect books.filter(book => book.profit >= 0).map(book => book.policies).max() == 6
}

test "the curve stays inside its box" {
  for price in lowest..=highest by notch { expect 0.0 <= down(profit_at(Usd(price))) <= 100.0 }
}

test "it's a loss until about $2,200, as the curve's label says" {
  for price in lowest..=2_200 by notch { expect profit_at(Usd(price)) < 0 }
  expect profit_at(2_210) > 0
}
