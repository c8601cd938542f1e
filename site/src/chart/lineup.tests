import test_tabs { css, open_tab, role, wait }
import ../helpers { read_in_window, tip_in_place }

with test_tabs

test "in every picture, the keys show each house's tooltip without losing the reader's place" {
  set_time_limit(120s)
  (width, height) = each((1280, 800), (390, 800))
  tab = open_tab("/")
  tab.resize(width, height)
  tab.press_in("Meet the town ↓", "tab")
  for step in ["by_limit", "guess", "renewal-3", "any_price", "deductible", "review", "who_pays"] {
    read_in_window(tab, step, height)
    passage = tab.bounding_box(css("#step-{step}"))
    for (key, place) in [("end", 47), ("right", 47), ("left", 46), ("home", 0), ("right", 1)] {
      tab.press(key)
      wait(200ms)
      expect tab.attribute(css(":focus"), "data-tip") == tip_in_place(tab, place)
    }

    expect tab.texts(role(:tooltip)).first() == tip_in_place(tab, 1)
    expect tab.bounding_box(css("#step-{step}.current")) == passage
  }
}

test "the houses take one stop of Tab, and leave the keys that scroll alone" {
  tab = open_tab("/")
  tab.press_in("Meet the town ↓", "tab")
  tab.press("right")
  for key in ["down", "pagedown"] {
    before = tab.bounding_box(css(".text")).y
    tab.press(key)
    wait(1s)
    expect tab.bounding_box(css(".text")).y < before and tab.is_focused(css(".lot[data-house='2']"))
  }

  tab.press("tab")
  expect tab.is_focused("Your premium")
}
