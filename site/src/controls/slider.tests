// A finger on each of the essay's sliders.
import test_tabs { css, wait }
import ../helpers { open_phone, reach_slider, read_in_window, saved, sliders }

with test_tabs

test "a finger that lands on a slider and scrolls changes nothing, even for a moment" {
  set_time_limit(120s)
  tab = open_phone(390, 844)

  // Setting a slider back wouldn't bring back her own bands, or changes that differ.
  tab.click(css("#step-bands button", text: "Halves"))
  tab.type("Band 2", "-7")
  tab.click(css("#step-bands summary"))
  before = (tab.texts(css(".slider b")), saved(tab))
  for (step, label) in sliders {
    (slider, width) = reach_slider(tab, step, label)
    (setting, top) = (tab.value(slider), tab.bounding_box(slider).y)
    tab.finger_down(slider, width - 20.0, 10.0)
    expect (tab.texts(css(".slider b")), saved(tab)) == before

    // A thumb wobbles as it lands, and doesn't scroll quite straight.
    tab.finger_move(slider, width - 26.0, 10.0)
    tab.finger_move(slider, width - 60.0, -70.0)
    tab.finger_up()
    wait(1s)
    expect tab.bounding_box(slider).y < top and tab.value(slider) == setting
    expect (tab.texts(css(".slider b")), saved(tab)) == before
  }

  read_in_window(tab, "bands", 844)
  tab.click(css("#step-bands button", text: "Your own"))
  expect tab.texts(css("#step-bands details b")) == ["After No. 24", "After No. 36", "After No. 42"]
}

test "at any slant, a finger either scrolls the page or sets the premium, and never both" {
  set_time_limit(120s)
  tab = open_phone(390, 844)
  for (left, up) in [(0.0, -60.0), (50.0, 60.0), (60.0, 60.0), (60.0, 50.0), (120.0, -110.0)] {
    tab.type("Your premium", "800")
    (slider, width) = reach_slider(tab, "premium", "Your premium")
    top = tab.bounding_box(slider).y
    tab.finger_down(slider, width - 20.0, 10.0)
    tab.finger_move(slider, width - 20.0 - left, 10.0 - up)
    tab.finger_up()
    wait(1s)
    scrolls = left <= up.abs()
    expect (tab.bounding_box(slider).y != top, tab.value(slider) == "800") == (scrolls, scrolls)
  }
}

test "a finger that slides along a slider sets it as it goes" {
  set_time_limit(120s)
  tab = open_phone(390, 844)
  tab.click(css("#step-bands summary"))
  for (step, label) in sliders {
    (slider, width) = reach_slider(tab, step, label)
    before = saved(tab)
    lowest = tab.attribute(slider, "min")
    edge = if tab.value(slider) == lowest { width } else { 0.0 }
    tab.finger_down(slider, width / 2.0, 10.0)
    tab.finger_move(slider, edge, 14.0)
    held = saved(tab)
    tab.finger_up()
    expect held != before and saved(tab) == held
    expect tab.value(slider) == tab.attribute(slider, if edge == 0.0 { "min" } else { "max" })
  }
}

test "a tap sets a slider, and so do the keys and the mouse after a scroll" {
  set_time_limit(120s)
  tab = open_phone(390, 844)
  premium = css("#step-premium .slider b")
  (slider, width) = reach_slider(tab, "premium", "Your premium")
  tab.finger_down(slider, width - 1.0, 10.0)
  tab.finger_up()
  expect tab.texts(premium) == ["$1,400"]

  tab.finger_down(slider, 20.0, 10.0)
  tab.finger_move(slider, 20.0, -40.0)
  tab.finger_up()
  wait(1s)
  tab.press_in(slider, "left")
  expect tab.texts(premium) == ["$1,390"]
  tab.point_at(slider, 1.0, 10.0)
  tab.pointer_down()
  expect tab.texts(premium) == ["$600"]
  tab.point_at(slider, width, 10.0)
  expect tab.texts(premium) == ["$1,400"]
}

test "in the rate review a finger can slide a rate, but a scroll or an interruption changes none" {
  set_time_limit(120s)
  (width, height) = each((320, 568), (640, 360))
  tab = open_phone(width, height)
  read_in_window(tab, "review", height)
  tab.tap("Year 3")
  track = tab.bounding_box("Band 1").width
  tab.finger_down("Band 1", track / 2.0, 10.0)
  tab.finger_move("Band 1", track, 10.0)
  tab.finger_up()
  wait(1s)
  expect tab.texts(css(".price")) == ["$496", "$857", "$1,668", "$2,679"]  // That's 30% on $381.

  for slider in ["All bands", "Band 1"] {
    tab.finger_down(slider, 20.0, 10.0)
    top = tab.bounding_box(slider).y
    tab.finger_move(slider, 20.0, -40.0)
    tab.finger_up()
    wait(1s)
    expect tab.bounding_box(slider).y < top
    expect tab.texts(css(".price")) == ["$496", "$857", "$1,668", "$2,679"]
      and tab.value("Band 1") == "30"
  }

  // A slide that's interrupted is put back.
  tab.finger_down("Band 1", track / 2.0, 10.0)
  tab.finger_move("Band 1", 0.0, 10.0)
  expect tab.value("Band 1") == "-20"
  tab.cancel_touch()
  expect tab.value("Band 1") == "30"
}

// This is one of README.md's known limits.
test "outside the rate review, an interrupted slide stays where it had got to" {
  tab = open_phone(390, 844)
  (slider, width) = reach_slider(tab, "premium", "Your premium")
  tab.finger_down(slider, width / 2.0, 10.0)
  tab.finger_move(slider, width, 10.0)
  tab.cancel_touch()
  wait(1s)
  expect tab.texts(css("#step-premium .slider b")) == ["$1,400"]
}
