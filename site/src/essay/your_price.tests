import test_tabs { css, open_tab }
import ../helpers { column, drawn_dollars, read, sums }

with test_tabs

test "the premium sets the line, each margin and the profit on paper" {
  tab = open_tab("/")
  read(tab, "premium")
  expect sums(tab) == ["$38,400.00", "$37,843.05", "$556.95"]

  tab.type("Your premium", "700")
  expect sums(tab) == ["$33,600.00", "$37,843.05", "−$4,243.05"]
  expect drawn_dollars(tab, ".price", "bottom") == "700.00"
  expect drawn_dollars(tab, "{column(1)} .margin:not(.loss)", "height") == "458.50"
  expect drawn_dollars(tab, "{column(48)} .margin.loss", "height") == "1987.55"
  expect drawn_dollars(tab, "{column(48)} .margin.loss", "bottom") == "700.00"
}
