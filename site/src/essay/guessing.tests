import test_tabs { css, wait }
import ../helpers { houses, open_at, point_in_plot, read, sums }

with test_tabs

test "a sweep marks the houses that it ends up covering, and the guess is scored" {
  tab = open_at("guess")
  point_in_plot(tab, 0.5, 1500.0)
  tab.pointer_down()
  point_in_plot(tab, 20.5, 1500.0)
  point_in_plot(tab, 3.5, 1500.0)
  tab.pointer_up()
  expect houses(tab, ".on-will_leave") == [1, 2, 3, 4]
  expect sums(tab) == ["$35,200.00", "$36,848.30", "−$1,648.30"]

  tab.click("Send the letters")
  wait(1s)
  expect tab.texts(css(".current .score")) == [
    "You guessed 44 of 48 right. 3 left that you were counting on. 1 stayed that you'd written off.",
  ]
  expect tab.count(css(".surprise")) == 4
  for house in [4, 5, 9, 16] {
    expect tab.count(css(".surprise[data-house='{house}']")) == 1
  }
}

test "the houses in the text make the same guess, and a second press takes one back" {
  tab = open_at("guess")
  for place in [0, 1, 2, 4, 8, 15, 30, 30] { tab.click(css("#guess-{place}")) }
  expect houses(tab, ".on-will_leave") == [1, 2, 3, 5, 9, 16]
  expect tab.has_text(css(".score"), "You guessed all 48 right.")
  tab.click("Clear my guess")
  expect tab.texts(css(".street")) == ["You think they'll stay 48", "You think they'll leave 0"]
}

test "a guess can be made with the keys" {
  tab = open_at("guess")
  tab.focus("No. 1, Abbott, stays")
  for key in ["left", "right", "space", "end", "enter", "tab"] { tab.press(key) }
  expect houses(tab, ".on-will_leave") == [2, 48]
  expect tab.is_focused("Send the letters")
}

test "the limits aren't given away before the guess" {
  tab = open_at("guess")
  expect tab.count(css(".with-limits, [data-tip*='Will pay']")) == 0
  read(tab, "renewal-1")
  expect tab.count(css(".with-limits, .column[data-tip*='Will pay']")) == 49
}
