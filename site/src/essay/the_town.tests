import test_tabs { css, open_tab, role, wait }
import ../helpers { column, drawn_dollars, drawn_place, read }

with test_tabs

test "the bars are expected claims, and the limits are kept back at first" {
  tab = open_tab("/")
  expect tab.texts(css(".street")) == ["Alder Bank 48"]
  expect drawn_dollars(tab, "{column(1)} .bar", "height") == "241.50"  // 2.10% of $11,500
  expect drawn_dollars(tab, "{column(48)} .bar", "height") == "2687.55"
  expect tab.attribute(css(column(1)), "data-tip") == "No. 1, Abbott. Expected claims $241.50."
}

test "the dots are limits, which a tight budget holds down" {
  tab = open_tab("/")
  read(tab, "limits")
  expect drawn_dollars(tab, "{column(1)} .dot", "bottom") == "771.50"
  expect drawn_dollars(tab, "{column(39)} .dot", "bottom") == "1100.00"
}

test "three families can't pay their own expected claims, as the text says" {
  expect town.households.count(it => it.limit() < it.expected_claims()) == 3
}

test "lining up by limit puts the lowest first, and going back undoes it" {
  tab = open_tab("/")
  read(tab, "by_limit")
  expect [3, 9, 1, 48].map(house => drawn_place(tab, column(house))) == [0, 1, 2, 47]
  read(tab, "claims")
  expect [3, 9, 1, 48].map(house => drawn_place(tab, column(house))) == [2, 8, 0, 47]
}

test "the keys can find out who lives in a house" {
  tab = open_tab("/")
  tab.press_in("Meet the town ↓", "enter")
  for key in ["shift+tab", "right"] { tab.press(key) }
  wait(1s)
  expect tab.texts(role(:tooltip)) == ["No. 2, Nakamura. Expected claims $248.40."]
}
