import test_tabs { css, open_tab, wait }
import ./helpers { read }

with test_tabs

test "the chart follows the scrolling, in both directions" {
  tab = open_tab("/")
  read(tab, "by_limit")
  expect tab.texts(css(".current h2")) == ["Now line them up by that limit"]
  expect tab.texts(css("figcaption")) == ["The same households, in the order that they'd walk away"]
  read(tab, "limits")
  expect tab.texts(css("figcaption")) == ["The most that each will pay for coverage"]
}

test "the cover puts out the lights of the first 31 to leave, and leads to the town" {
  tab = open_tab("/")
  expect (tab.count(css(".cottage")), tab.count(css(".cottage.leaving"))) == (48, 6 + 9 + 16)
  tab.click("Meet the town ↓")
  wait(1s)
  expect tab.bounding_box(css(".stage")).y.abs() < 1.0
  expect tab.texts(css(".current h2")) == ["Forty-eight houses and a river"]
}
