// Looking up a household by pressing the rows of houses.
import test_tabs { css, role, wait }
import ../helpers { cuts, open_phone, scroll_to }

with test_tabs

test "a tap on a house shows who lives there" {
  tab = open_phone(390, 800)
  scroll_to(tab, "limits", 800)
  tab.tap(css("#house-30"))
  wait(1s)
  expect tab.texts(role(:tooltip))
    == ["No. 30, Thorne. Expected claims $641.70. Will pay up to $1,006.70."]

  tab.tap(css("#house-48"))
  wait(1s)
  expect tab.texts(role(:tooltip))
    == ["No. 48, Marsh. Expected claims $2,687.55. Will pay up to $2,907.55."]
  tip = tab.bounding_box(css(".floating-panel"))
  expect tip.x >= 0.0 and tip.x + tip.width <= 390.0
}

test "a tap or a click on a house leaves the bands alone" {
  is_finger = each(true, false)
  tab = open_phone(390, 800)
  scroll_to(tab, "deductible", 800)
  halves = css("#step-deductible button", text: "Halves")
  tab.click(halves)
  wait(1s)
  if is_finger { tab.tap(css("#house-10")) } else { tab.click(css("#house-10")) }
  wait(1s)
  expect cuts(tab) == [24]
  expect tab.attribute(halves, "aria-pressed") == "true"
  expect tab.has_text(role(:tooltip), "No. 10, Kowalski.")
  tab.click(css("#step-deductible button", text: "Your own"))
  expect cuts(tab) == [24, 36, 42]
}
