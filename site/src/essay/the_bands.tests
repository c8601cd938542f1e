import test_tabs { BrowserTab, css, open_tab, wait }
import ../helpers {
  cuts, drag_across, drawn_dollars, drawn_place, houses, open_at, open_phone, point_on,
  read_in_window, saved, scroll_to, sums, tap_at,
}

with test_tabs

test "each band is drawn at its own price, and the books add up" {
  tab = open_at("bands")
  expect cuts(tab) == [24, 36, 42]
  expect tab.texts(css(".price")) == ["$362", "$777", "$1,512", "$2,429"]
  expect drawn_dollars(tab, ".price:nth-child(3 of .price)", "bottom") == "1512.00"
  expect drawn_place(tab, ".price:nth-child(3 of .price)") == 36
  expect houses(tab, ".on-uninsured") == [37, 38, 39, 41, 43, 44, 45]
  expect sums(tab) == ["$28,323.00", "$26,874.35", "$1,448.65"]

  tab.click(css("#step-bands button", text: "One band"))
  tab.type(css("#step-bands [aria-label='Your margin']"), "0")
  expect tab.texts(css(".price")) == ["$789"]
  expect sums(tab) == ["$33,927.00", "$36,549.30", "−$2,622.30"]
}

test "the reader's own bands survive a look at ready-made ones" {
  tab = open_at("bands")
  drag_across(tab, 12.0, 12.0)
  tab.click(css("#step-bands button", text: "One band"))
  expect cuts(tab) == []
  tab.click(css("#step-bands button", text: "Your own"))
  expect cuts(tab) == [12, 24, 36, 42]
}

fn slider(step: Str, number: Int) -> Text { css("#step-{step} [aria-label='Boundary {number}']") }

fn button(step: Str, label: Str) -> Text { css("#step-{step} button", text: label) }

test "the keys alone can redraw the bands against the rival" {
  tab = open_tab("/")
  tab.press_in("The rival's margin", "tab")
  expect sums(tab)[2] == "−$837.00"
  for key in ["tab", "enter", "tab", "left"] { tab.press(key) }
  wait(1s)
  expect sums(tab)[2] == "−$897.60"

  tab.press_in(css("#step-bands summary"), "enter")
  expect tab.value(slider("bands", 1)) == "23"
}

test "each chapter with bands has the sliders folded away, and keeps its chart while they're used" {
  set_time_limit(120s)
  step = each("bands", "rival", "deductible")
  (width, height) = each((1280, 800), (320, 568))
  tab = open_tab("/")
  tab.resize(width, height)
  read_in_window(tab, step, height)
  expect not tab.is_visible(slider(step, 1))
  tab.press_in(css("#step-{step} summary"), "enter")
  for (keys, expected) in [
    ("tab right", [25, 36, 42].list()),
    ("tab tab tab enter", [12, 25, 36, 42].list()),
    ("tab enter", [12, 25, 36].list()),
  ] {
    for key in keys.words() { tab.press(key) }
    wait(1s)
    expect cuts(tab) == expected and tab.count(css(".at-{step}")) == 1
  }

  expect tab.attribute(button("bands", "Your own"), "aria-pressed") == "true"
  expect not tab.overflows_horizontally(css("html, .controls"))
}

test "the sliders stop at a neighbor, and can meet the challenge" {
  tab = open_at("bands")
  tab.click(css("#step-bands summary", text: "Set the boundaries with sliders"))
  tab.type(slider("bands", 1), "47")
  expect cuts(tab) == [35, 36, 42] and tab.value(slider("bands", 1)) == "35"
  tab.click(button("bands", "Remove the last"))
  for _ in 0..3 { tab.click(button("bands", "Add a boundary")) }
  expect cuts(tab) == [8, 17, 26, 35, 36] and tab.is_disabled(button("bands", "Add a boundary"))

  expect tab.count(css("#step-bands .met")) == 0
  for i, cut in reverse [8, 17, 26, 37, 40] { tab.type(slider("bands", i + 1), "{cut}") }
  tab.type(css("#step-bands [aria-label='Your margin']"), "7")
  expect tab.texts(css(".street")) == ["Insured with you 45", "Uninsured 3"]
  expect tab.count(css("#step-bands .met")) == 1
}

test "insuring enough households at a loss doesn't meet the challenge" {
  tab = open_at("bands")
  tab.click(css("#step-bands button", text: "Sixths"))
  tab.type(css("#step-bands [aria-label='Your margin']"), "0")
  expect houses(tab, ".on-insured").size >= 45 and sums(tab)[2].starts_with("−")
  expect tab.count(css("#step-bands .met")) == 0
}

fn open_sized(width: Int, height: Int, is_finger: Bool) -> BrowserTab {
  if is_finger { return open_phone(width, height) }
  tab = open_tab("/")
  tab.resize(width, height)
  tab
}

fn tap_or_click(tab: BrowserTab, point: (F64, F64), is_finger: Bool) {
  if is_finger { return tap_at(tab, point, pause: 0s) }
  tab.point_at(css("html"), point.0, point.1 - tab.bounding_box(css("html")).y)
  tab.pointer_down()
  tab.pointer_up()
}

test "two presses on the place of Add a boundary add two, and a third changes nothing" {
  set_time_limit(120s)
  (width, height, is_finger) = each((390, 844, true), (320, 568, true), (1280, 800, false))
  pause = each(0s, 1s)
  tab = open_sized(width, height, is_finger)
  tab.click(css("#step-bands summary"))
  scroll_to(tab, button("bands", "Add a boundary"), F64(height) - 120.0)
  point = point_on(tab, button("bands", "Add a boundary"))
  for _ in 0..2 {
    tap_or_click(tab, point, is_finger)
    wait(pause)
  }

  expect cuts(tab) == [6, 12, 24, 36, 42]
  before = saved(tab)
  tap_or_click(tab, point, is_finger)
  expect saved(tab) == before
}

test "two taps on the place of Remove the last remove two" {
  tab = open_phone(390, 844)
  tab.click(css("#step-bands summary"))
  scroll_to(tab, button("bands", "Remove the last"), 720.0)
  point = point_on(tab, button("bands", "Remove the last"))
  for _ in 0..2 { tap_or_click(tab, point, true) }
  expect cuts(tab) == [24]
}

test "in each chapter, on any screen, each press in one place adds or removes one and moves none" {
  set_time_limit(120s)
  (width, height, is_finger) =
    each((320, 568, true), (640, 360, true), (820, 1180, true), (1920, 1400, false))
  tab = open_sized(width, height, is_finger)

  // The chapters above change their height too, once their sliders are open.
  for (step, share_down) in [("bands", 0.65), ("rival", 0.85), ("deductible", 0.75)] {
    tab.click(css("#step-{step} summary"))
    for (label, change) in [("Remove the last", -1), ("Add a boundary", 1)] {
      scroll_to(tab, button(step, label), F64(height) * share_down)
      point = point_on(tab, button(step, label))
      for _ in 0..6 {
        before = cuts(tab)
        tap_or_click(tab, point, is_finger)
        wait(100ms)
        after = cuts(tab)
        expect after.size == (before.size + change).clamp(0, 5)
        expect before.count(it => after.has(it)) == min(before.size, after.size)
        expect tab.count(css(".at-{step}")) == 1
      }
    }
  }

  expect (tab.value("Discount"), tab.value("The rival's margin")) == ("30", "15")
}

test "adding a boundary to one band makes halves, which are then her own" {
  tab = open_at("bands")
  tab.click(button("bands", "One band"))
  tab.click(css("#step-bands summary"))
  expect tab.is_disabled(button("bands", "Remove the last"))
  tab.click(button("bands", "Add a boundary"))
  expect cuts(tab) == [24] and sums(tab)[2] == "−$3,748.80"
  expect tab.texts(css("#step-bands [aria-pressed=true]")) == ["Your own", "Halves"]
}
