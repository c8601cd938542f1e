// Touches that are only meant to stop, scroll or zoom the page.
import test_tabs { BrowserTab, css, wait }
import ../helpers { cuts, houses_on, open_phone, plot_point, reach, scroll_to, touch }

with test_tabs

// The test's browser has no glide, so this leaves the page as one does: it was moving a moment ago.
fn flick(tab: BrowserTab) {
  touch(tab, 8.0, 800.0)
  tab.finger_move(css("html"), 8.0, 760.0 - tab.bounding_box(css("html")).y)
  tab.finger_up()
}

// Touches a point that's this many pixels right of and below an element's top left corner.
fn touch_and_lift(tab: BrowserTab, target: Str, x: F64, y: F64) {
  box = tab.bounding_box(target)
  touch(tab, box.x + x, box.y + y)
  tab.finger_up()
  wait(1s)
}

fn touch_plot(tab: BrowserTab, across: F64) {
  (x, y) = plot_point(tab, across, 2000.0)
  touch_and_lift(tab, css(".plot"), x, y)
}

test "stopping a glide on the plot keeps her own bands, and a tap there a second later doesn't" {
  tab = open_phone(390, 844)
  (halves, own) =
    (css("#step-bands button", text: "Halves"), css("#step-bands button", text: "Your own"))
  scroll_to(tab, "bands", 844)
  touch_plot(tab, 10.0)
  tab.tap(halves)
  flick(tab)
  touch_plot(tab, 35.0)
  expect cuts(tab) == [24]
  tab.tap(own)
  expect cuts(tab) == [10, 24, 36, 42]

  tab.tap(halves)
  wait(1s)
  touch_plot(tab, 35.0)
  expect cuts(tab) == [24, 35]
}

test "stopping a glide leaves the premium, the discount and the guess alone" {
  tab = open_phone(390, 844)
  (premium, width) = reach(tab, "premium", "Your premium")
  flick(tab)
  touch_and_lift(tab, premium, width - 20.0, 10.0)
  flick(tab)
  touch_plot(tab, 30.0)
  expect tab.value(premium) == "800" and tab.count(css(".at-premium")) == 1

  (discount, _) = reach(tab, "deductible", "Discount")
  flick(tab)
  touch_and_lift(tab, discount, 20.0, 10.0)
  expect tab.value(discount) == "30"

  scroll_to(tab, "guess", 844)
  for house in ["#house-10", "#guess-9"] {
    flick(tab)
    touch_and_lift(tab, css(house), 3.0, 3.0)
    expect houses_on(tab, "will_leave") == [] and tab.count(css(".at-guess")) == 1
  }
}
