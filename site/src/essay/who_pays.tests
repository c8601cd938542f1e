import test_tabs { css, open_tab }
import ../helpers { column, drag_across, drawn_dollars, read }

with test_tabs

test "each market shows who pays more and who is left out" {
  tab = open_tab("/")
  read(tab, "who_pays")
  expect tab.texts(css(".tally div")) == ["Pay less 36", "Pay more 10", "Uninsured 2"]
  expect tab.texts(css(".hardest-hit"))
    == ["The highest premium is $2,429, up from $800. Uninsured: Pruitt, Zielinski."]

  // No. 1 pays the rival $277.73, and No. 48 pays you $2,429.
  expect drawn_dollars(tab, "{column(1)}.on-rival .change", "bottom") == "277.73"
  expect drawn_dollars(tab, "{column(1)} .change", "height") == "522.27"
  expect drawn_dollars(tab, "{column(48)} .change", "height") == "1629.00"
  expect drawn_dollars(tab, "{column(37)}.on-uninsured .change", "height") == "0.00"

  for (market, less, more, uninsured) in [
    ("Rival", 36, 8, 4), ("Bands", 36, 5, 7), ("One price", 0, 6, 42),
  ] {
    tab.click(css("#step-who_pays button", text: market))
    expect tab.texts(css(".tally dd")) == ["{less}", "{more}", "{uninsured}"]
  }

  expect tab.has_text(css(".hardest-hit"), "Moreau, Castillo and 35 more.")
}

test "the bills follow a change to the bands" {
  tab = open_tab("/")
  read(tab, "bands")
  tab.click(css("#step-bands button", text: "One band"))
  tab.type(css("#step-bands [aria-label='Your margin']"), "1")  // The price is then $797.
  read(tab, "who_pays")
  tab.click(css("#step-who_pays button", text: "Bands"))
  expect tab.texts(css(".tally div")) == ["Pay less 43", "Pay more 0", "Uninsured 5"]
  expect tab.has_text(css(".hardest-hit"), "Nobody pays more than the old $800.")
}

test "those who pay exactly the old levy are counted apart" {
  tab = open_tab("/")
  read(tab, "bands")
  tab.click(css("#step-bands button", text: "One band"))
  drag_across(tab, 44.0, 44.0)
  tab.type(css("#step-bands [aria-label='Your margin']"), "24")  // Nos. 1 to 44 are asked for $800.
  read(tab, "who_pays")
  tab.click(css("#step-who_pays button", text: "Bands"))
  expect tab.texts(css(".tally div"))
    == ["Pay less 0", "Pay the same 38", "Pay more 0", "Uninsured 10"]
}

test "the rate review's bill is year 5's" {
  tab = open_tab("/")
  read(tab, "who_pays")
  tab.click(css("#step-who_pays button", text: "Rate review"))
  expect tab.texts(css("figcaption")) == ["What each household pays in year 5"]
  expect tab.texts(css(".tally div")) == ["Pay less 30", "Pay more 11", "Uninsured 7"]
  expect tab.has_text(css("#step-who_pays .hint"), "These are premiums alone.")

  // No. 36 pays you $945.
  expect drawn_dollars(tab, "{column(36)}.on-insured .change", "height") == "145.00"
}
