import test_tabs { css, open_tab }
import ../helpers { column, drag_across, drawn_dollars, houses, read, sums }

with test_tabs

test "the rival takes the best risks in each band, and the profit with them" {
  tab = open_tab("/")
  read(tab, "rival")
  expect tab.texts(css(".street")) == ["Insured with you 24", "With the rival 20", "Uninsured 4"]
  expect houses(tab, ".on-rival")[10..] == [11, 25, 26, 27, 28, 29, 30, 38, 43, 44]
  expect sums(tab) == ["$19,679.00", "$20,516.00", "−$837.00"]
  expect tab.texts(css(".takings"))
    == ["It signs up 20 households and makes $1,694.53. Your profit goes from $1,448.65 to −$837."]

  // That's $241.50 and 15%, rounded up. None of it is yours.
  expect drawn_dollars(tab, "{column(1)} .quote", "bottom") == "277.73"
  expect drawn_dollars(tab, "{column(1)} .margin", "height") == "0.00"
  expect (tab.attribute(css(column(1)), "data-tip") else "").ends_with("Pays the rival $277.73.")

  tab.type("The rival's margin", "25")
  expect sums(tab) == ["$21,904.00", "$22,358.30", "−$454.30"]
}

test "the rival is gone again in the chapter before" {
  tab = open_tab("/")
  read(tab, "rival")
  read(tab, "bands")
  expect tab.texts(css(".street")) == ["Insured with you 41", "Uninsured 7"]
}

test "the challenge can be met just by redrawing the bands" {
  tab = open_tab("/")
  read(tab, "rival")
  expect tab.count(css("#step-rival .met")) == 0
  for (from, to) in [(24.0, 22.0), (36.0, 38.0), (42.0, 41.0), (31.0, 31.0), (44.0, 44.0)] {
    drag_across(tab, from, to)
  }

  expect tab.count(css("#step-rival .met")) == 1
}

test "at any width, a loss stays on the same line as its minus sign" {
  set_time_limit(120s)
  tab = open_tab("/")
  tab.click(css("#step-bands button", text: "One band"))
  expect tab.texts(css(".takings .amount")) == ["−$4,670.35", "−$11,131.65"]
  for width in 320..=600 by 8 {
    tab.resize(width, 568)

    // An amount that was split would be two lines high.
    expect tab.bounding_boxes(css(".takings .amount")).all(it => it.height < 30.0)
  }
}
