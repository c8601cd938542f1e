// Touches that are only meant to stop, scroll or zoom the page.
import test_tabs { BrowserTab, css, role, wait }
import ../helpers {
  cuts, houses, open_phone, plot_point, point_on, reach_slider, read_in_window, saved, sliders,
  tap_at, touch,
}

with test_tabs

// The test's browser has no glide, so this leaves the page as one does: it was moving a moment ago.
fn flick(tab: BrowserTab, down: F64 = -40.0) {
  touch(tab, 8.0, 780.0)
  slide(tab, 8.0, 780.0 + down)
  tab.finger_up()
}

// Moves a finger to a point of the window.
fn slide(tab: BrowserTab, x: F64, y: F64, finger: Int = 1) {
  tab.finger_move(css("html"), x, y - tab.bounding_box(css("html")).y, finger: finger)
}

const top_left = (0.0, 0.0)

fn tap_plot(tab: BrowserTab, across: F64) {
  in_plot = plot_point(tab, across, 2000.0)
  tap_at(tab, point_on(tab, css(".plot"), share: top_left, pixels: in_plot), pause: 1s)
}

test "stopping a glide on the plot keeps her own bands, and a tap there a second later doesn't" {
  tab = open_phone(390, 844)
  (halves, own) =
    (css("#step-bands button", text: "Halves"), css("#step-bands button", text: "Your own"))
  read_in_window(tab, "bands", 844)
  tap_plot(tab, 10.0)
  tab.tap(halves)
  flick(tab)
  tap_plot(tab, 35.0)
  expect cuts(tab) == [24]
  tab.tap(own)
  expect cuts(tab) == [10, 24, 36, 42]

  tab.tap(halves)
  wait(1s)
  tap_plot(tab, 35.0)
  expect cuts(tab) == [24, 35]
}

test "stopping a glide leaves the premium, the discount and the guess alone" {
  tab = open_phone(390, 844)
  (premium, width) = reach_slider(tab, "premium", "Your premium")
  flick(tab)
  tap_at(tab, point_on(tab, premium, share: top_left, pixels: (width - 20.0, 10.0)), pause: 1s)
  flick(tab)
  tap_plot(tab, 30.0)
  expect tab.value(premium) == "800" and tab.count(css(".at-premium")) == 1

  (discount, _) = reach_slider(tab, "deductible", "Discount")
  flick(tab)
  tap_at(tab, point_on(tab, discount, share: top_left, pixels: (20.0, 10.0)), pause: 1s)
  expect tab.value(discount) == "30"

  read_in_window(tab, "guess", 844)
  for house in ["#house-10", "#guess-9"] {
    flick(tab)
    tap_at(tab, point_on(tab, css(house), share: top_left, pixels: (3.0, 3.0)), pause: 1s)
    expect houses(tab, ".on-will_leave") == [] and tab.count(css(".at-guess")) == 1
  }
}

// Her own bands are out of sight, and her rate changes differ, so no slider could set them back.
fn open_with_settings() -> BrowserTab {
  tab = open_phone(390, 844)
  tab.click(css("#step-bands button", text: "Halves"))
  tab.type("Band 2", "-7")
  tab.click(css("#step-bands summary"))
  tab
}

// All that a touch could change.
fn state(tab: BrowserTab) -> (List<Text?>, List<Text>) {
  (saved(tab), tab.texts(css("figcaption, .slider b")) + tab.texts(role(:tooltip)))
}

// Stops two glides on each match: one with a still finger, and one with a finger that slips.
fn expect_stops_harmless(tab: BrowserTab, target: Str) {
  before = state(tab)
  for i in 0..tab.bounding_boxes(target).size {
    for (down, slip) in [(-40.0, 0.0), (40.0, -30.0)] {
      flick(tab, down: down)
      box = tab.bounding_boxes(target)[i]
      (x, y) = (box.x + box.width * 0.8, box.y + box.height / 2.0)
      touch(tab, x, y)
      if slip != 0.0 { slide(tab, x + slip, y) }
      expect state(tab) == before
      tab.finger_up()
      wait(1s)
      expect state(tab) == before
    }
  }
}

test "a touch that stops a glide changes nothing, on any slider" {
  set_time_limit(180s)
  tab = open_with_settings()
  for (step, label) in sliders {
    (slider, _) = reach_slider(tab, step, label)
    expect_stops_harmless(tab, slider)
  }
}

test "a touch that stops a glide changes nothing, on any part of any chart that takes a touch" {
  set_time_limit(180s)
  step = each("premium", "guess", "bands", "rival", "deductible", "review")
  tab = open_with_settings()
  read_in_window(tab, step, 844)
  expect_stops_harmless(tab, css(".plot, .price span, .grip, .cut button, .streets, .ends"))
  expect tab.count(css(".at-{step}")) == 1
}

test "a touch that stops a glide neither closes a tooltip nor brings up the next passage's chart" {
  tab = open_phone(390, 844)
  tab.scroll_by(css("html"), 0.0, tab.bounding_box(css("#step-rival h2")).y - 810.0)
  wait(1s)
  tap_at(tab, point_on(tab, css("#house-10"), share: top_left, pixels: (3.0, 3.0)), pause: 1s)
  expect tab.count(css(".at-bands #house-tip")) == 1
  expect_stops_harmless(tab, css("#step-rival .chapter"))
}

test "two fingers move the page from the premium and leave it alone, and one finger then sets it" {
  set_time_limit(120s)
  tab = open_phone(390, 844)

  // Both go up, they part up and down, or they part at a slant.
  for (right, down) in [(0.0, -120.0), (0.0, 30.0), (25.0, 30.0)] {
    for (lands, lifts) in [([1, 2], [1, 2]), ([1, 2], [2, 1]), ([2, 1], [1, 2]), ([2, 1], [2, 1])] {
      (slider, width) = reach_slider(tab, "premium", "Your premium")
      box = tab.bounding_box(slider)
      (x, heights) = (box.x + width - 80.0, [box.y + 10.0, box.y - 100.0])
      for finger in lands { touch(tab, x, heights[finger - 1], finger: finger) }

      // The page follows the fingers, so each moves from its own point of the page.
      tab.finger_move(slider, width - 80.0 - right, -100.0 - down.abs(), finger: 2)
      tab.finger_move(slider, width - 80.0 + right, 10.0 + down, finger: 1)
      for finger in lifts { tab.finger_up(finger: finger) }
      wait(1s)
      expect tab.value(slider) == "800"
      if down < 0.0 { expect tab.bounding_box(slider).y < box.y }
    }
  }

  (slider, width) = reach_slider(tab, "premium", "Your premium")
  tab.finger_down(slider, width - 80.0, 10.0)
  tab.finger_move(slider, width, 10.0)
  tab.finger_up()
  expect tab.texts(css("#step-premium .slider b")) == ["$1,400"]
}

// What the first finger has done by the time that the second lands.
type Lead = nothing | slid | scrolled

// One finger is on the target and the other in the margin, or beside it if it's wide enough.
fn expect_pinch_harmless(tab: BrowserTab, target: Str, lead: Lead, is_beside: Bool) {
  before = saved(tab)
  box = tab.bounding_box(target)
  (x, y) = (box.x + box.width * 0.7, box.y + box.height / 2.0)
  other = if is_beside { (x - box.width * 0.5, y) } else { (8.0, 600.0) }
  if lead == :scrolled {
    touch(tab, 8.0, 640.0, finger: 2)
    slide(tab, 8.0, 615.0, finger: 2)
    wait(1s)
    touch(tab, x, tab.bounding_box(target).y + box.height / 2.0)
  } else {
    touch(tab, x, y)
    if lead == :slid { slide(tab, x - 30.0, y - 10.0) }
    expect (saved(tab) != before) == (lead == :slid)
    touch(tab, other.0, other.1, finger: 2)
  }

  tab.finger_move(target, box.width * 0.7 + 20.0, box.height / 2.0 + 5.0)
  expect saved(tab) == before
  tab.finger_up(finger: 2)
  tab.finger_move(target, box.width * 0.7 - 40.0, box.height / 2.0)
  expect saved(tab) == before
  tab.finger_up()
  wait(1s)
  expect saved(tab) == before
}

test "two fingers change no slider, whatever the first was doing" {
  set_time_limit(180s)
  (lead, is_beside) = each((Lead.nothing, true), (Lead.slid, false), (Lead.scrolled, false))
  tab = open_with_settings()
  tab.type("Your premium", "810")
  for (step, label) in sliders {
    (slider, _) = reach_slider(tab, step, label)
    setting = tab.value(slider)
    expect_pinch_harmless(tab, slider, lead, is_beside)
    expect tab.value(slider) == setting
  }
}

test "two fingers change nothing on the chart, whatever the first was doing" {
  set_time_limit(180s)
  lead = each(Lead.nothing, Lead.slid, Lead.scrolled)
  tab = open_with_settings()
  tab.type("Your premium", "810")
  for (step, part) in [
    ("premium", ".price"), ("guess", ".plot"), ("bands", ".plot"), ("deductible", ".grip"),
  ] {
    read_in_window(tab, step, 844)
    expect_pinch_harmless(tab, css(part), lead, false)
  }
}

test "after a finger has stopped a glide on the premium, a key and then a tap still set it" {
  tab = open_phone(390, 844)
  shown = css("#step-premium .slider b")
  (premium, width) = reach_slider(tab, "premium", "Your premium")
  flick(tab)
  tap_at(tab, point_on(tab, premium, share: top_left, pixels: (width - 20.0, 10.0)), pause: 1s)
  expect tab.texts(shown) == ["$800"]
  tab.press_in(premium, "right")
  expect tab.texts(shown) == ["$810"]
  wait(1s)
  tap_at(tab, point_on(tab, premium, share: top_left, pixels: (width / 2.0, 10.0)), pause: 1s)
  expect tab.texts(shown) == ["$1,000"]
}
