// Leaving the page and coming back.
import test_tabs { BrowserTab, css, open_tab, role, wait }
import ../helpers { column, cuts, drag_across, leave_and_return, read, sums }

with test_tabs

fn expect_rate_review(tab: BrowserTab) {
  expect tab.texts(css("figcaption")) == ["Your book in year 2"] and sums(tab)[2] == "−$4,917.45"
  expect tab.texts(css(".current .chapter")) == ["7 · The rate review"]
}

test "coming back to the rate review keeps its chart, where a click leaves her own bands alone" {
  tab = open_tab("/")
  read(tab, "bands")
  drag_across(tab, 10.0, 10.0)
  tab.click(css("#step-bands button", text: "Halves"))
  read(tab, "review")
  for _ in 0..2 {
    leave_and_return(tab)
    expect_rate_review(tab)
  }

  tab.click(css(column(40)))
  tab.click(css("#step-bands button", text: "Your own"))
  expect cuts(tab) == [10, 24, 36, 42]
}

test "after coming back, the keys still bring up the chart of the control that she used last" {
  (away, back) = each(("tab", "shift+tab"), ("shift+tab", "tab"))
  tab = open_tab("/")
  tab.type("Your premium", "900")
  tab.click(css("#step-bands button", text: "Halves"))
  tab.type("Your premium", "800")
  read(tab, "review")
  leave_and_return(tab)
  expect_rate_review(tab)

  for key in [away, back] { tab.press(key) }
  wait(1s)
  expect tab.is_focused("Your premium") and 0.0 < tab.bounding_box("Your premium").y < 780.0
  expect tab.texts(css("figcaption")) == ["Your book on paper"]
}

test "after coming back, a tooltip that she had closed stays closed, and others still open" {
  tab = open_tab("/")
  tab.press_in(css("#guess-4"), "right")
  read(tab, "review")
  leave_and_return(tab)
  expect tab.texts(role(:tooltip)) == []
  tab.hover(css("#house-10"))
  wait(1s)
  expect tab.has_text(role(:tooltip), "No. 10, Kowalski.")

  tab.hover(css("figcaption"))
  read(tab, "guess")
  leave_and_return(tab)
  tab.press("right")
  wait(1s)
  expect tab.texts(role(:tooltip)) == ["Castillo. Expected claims $285.20."]
  leave_and_return(tab)
  expect tab.texts(role(:tooltip)) == ["Castillo. Expected claims $285.20."]
}

test "whichever control has the focus, it brings up its chart, and coming back changes nothing" {
  set_time_limit(180s)
  tab = open_tab("/")
  tab.press_in("Meet the town ↓", "tab")
  while tab.count(css(".ending :focus")) == 0 {
    wait(1s)
    expect tab.count(css(".stage :focus, .current :focus")) == 1

    read(tab, if tab.count(css("#step-review :focus")) == 0 { "review" } else { "limits" })
    before = (tab.screen(), tab.texts(css(".current h2")))
    leave_and_return(tab)
    expect (tab.screen(), tab.texts(css(".current h2"))) == before
    tab.press("tab")
  }
}
