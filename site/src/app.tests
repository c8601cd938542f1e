import test_tabs { css, open_tab }
import ./helpers { read }

with test_tabs

test "the chart follows the scrolling, in both directions" {
  tab = open_tab("/")
  read(tab, "by_limit")
  expect tab.texts(css(".current h2")) == ["Now line them up by that limit"]
  expect tab.texts(css("figcaption")) == ["The same households, in the order that they'd walk away"]
  read(tab, "limits")
  expect tab.texts(css("figcaption")) == ["The most that each will pay for coverage"]
}
