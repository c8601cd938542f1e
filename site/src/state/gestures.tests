// Pressing and dragging on the chart, to set the premium, sweep a guess or draw the bands.
import test_tabs { BrowserTab, css }
import ../helpers { cuts, drag_across, houses, open_at, plot_point, point_in_plot }

with test_tabs

test "dragging the line sets the premium, within its range, until it's let go" {
  tab = open_at("premium")
  point_in_plot(tab, 10.0, 1000.0)
  tab.pointer_down()
  expect tab.value("Your premium") == "1000"
  point_in_plot(tab, 10.0, 3000.0)
  tab.pointer_up()
  point_in_plot(tab, 10.0, 700.0)
  expect tab.value("Your premium") == "1400"
}

test "a finger that scrolls the page from the chart leaves the premium alone" {
  tab = open_at("premium")
  (x, y) = plot_point(tab, 10.0, 2000.0)
  tab.finger_down(css(".plot"), x, y)
  tab.finger_move(css(".plot"), x, y - 60.0)
  tab.finger_up()
  expect tab.value("Your premium") == "800"
}

test "an interrupted sweep is undone, and the next one works" {
  tab = open_at("guess")
  (x, y) = plot_point(tab, 0.5, 1500.0)
  tab.finger_down(css(".plot"), x, y)
  tab.finger_move(css(".plot"), x + 200.0, y)
  expect houses(tab, ".on-will_leave").size > 10
  tab.cancel_touch()
  expect houses(tab, ".on-will_leave") == []
  tab.tap(css(".lot[data-house='7']"))
  expect houses(tab, ".on-will_leave") == [7]
}

test "a press draws a boundary, a drag moves one, and its cross removes it" {
  tab = open_at("bands")
  drag_across(tab, 11.8, 11.8)
  expect cuts(tab) == [12, 24, 36, 42]
  drag_across(tab, 24.3, 39.3)
  expect cuts(tab) == [12, 36, 39, 42]
  tab.click("Remove the boundary after No. 36")
  expect cuts(tab) == [12, 39, 42]
}

test "a boundary goes if it's dropped on another or off the end, but not for passing over one" {
  tab = open_at("bands")
  point_in_plot(tab, 24.0, 2000.0)
  tab.pointer_down()
  for across in [36.0, 30.0] { point_in_plot(tab, across, 2000.0) }
  tab.pointer_up()
  expect cuts(tab) == [30, 36, 42]
  drag_across(tab, 30.0, 36.0)
  drag_across(tab, 42.0, 49.0)
  expect cuts(tab) == [36]
}

test "with six bands, a press brings the nearest boundary over" {
  tab = open_at("bands")
  tab.click(css("#step-bands button", text: "Sixths"))
  drag_across(tab, 44.0, 44.0)
  expect cuts(tab) == [8, 16, 24, 32, 44]
}

test "a press beside the town doesn't throw a boundary away" {
  tab = open_at("bands")
  tab.click(css("#step-bands button", text: "Sixths"))
  drag_across(tab, 0.2, 0.2)
  tab.click(css(".gridline span", text: "$2,000"))
  expect cuts(tab) == [8, 16, 24, 32, 40]
}

test "a double click on a cross doesn't draw the boundary again" {
  tab = open_at("bands")
  tab.double_click("Remove the boundary after No. 24")
  expect cuts(tab) == [36, 42]
}

test "a press on a ready-made boundary doesn't replace the reader's own bands" {
  tab = open_at("bands")
  drag_across(tab, 12.0, 12.0)
  tab.click(css("#step-bands button", text: "Halves"))
  drag_across(tab, 24.0, 24.0)
  tab.click(css("#step-bands button", text: "Your own"))
  expect cuts(tab) == [12, 24, 36, 42]
}

type Hand = mouse | finger | interrupted_finger

fn drag_through(tab: BrowserTab, hand: Hand, path: [F64]) {
  for i, across in path {
    (x, y) = plot_point(tab, across, 2000.0)
    if hand == :mouse {
      tab.point_at(css(".plot"), x, y)
      if i == 0 { tab.pointer_down() }
    } else if i == 0 {
      tab.finger_down(css(".plot"), x, y)
    } else {
      tab.finger_move(css(".plot"), x, y)
    }
  }

  match hand {
    :mouse => tab.pointer_up()
    :finger => tab.finger_up()
    :interrupted_finger => tab.cancel_touch()
  }
}

test "the reader's own bands are the last that she changed, whatever the gesture" {
  set_time_limit(120s)
  hand = each(Hand.mouse, Hand.finger, Hand.interrupted_finger)
  tab = open_at("bands")
  var own = cuts(tab)
  for preset in ["One band", "Halves", "Sixths"] {
    // A press, a drag, a drag there and back, a drag off the end, and a drop on another boundary.
    paths: List<List<F64>> = [[24.0], [24.0, 20.0], [24.0, 30.0, 24.0], [44.0, 49.0], [12.0, 24.0]]
    for path in paths {
      tab.click(css("#step-bands button", text: preset))
      ready_made = cuts(tab)
      drag_through(tab, hand, path)
      if cuts(tab) != ready_made { own = cuts(tab) }
      tab.click(css("#step-bands button", text: "Your own"))
      expect cuts(tab) == own
    }
  }
}

test "an interrupted drag puts the boundary back" {
  tab = open_at("bands")
  (x, y) = plot_point(tab, 24.0, 2000.0)
  tab.finger_down(css(".plot"), x, y)
  tab.finger_move(css(".plot"), x - 150.0, y)
  expect cuts(tab) != [24, 36, 42]
  tab.cancel_touch()
  expect cuts(tab) == [24, 36, 42]
}

test "an interrupted drag puts back only the bands, whatever the keys and the mouse did meanwhile" {
  tab = open_at("bands")
  margin = css("#step-bands [aria-label='Your margin']")
  (x, y) = plot_point(tab, 24.0, 2000.0)
  tab.finger_down(css(".plot"), x, y)
  tab.finger_move(css(".plot"), plot_point(tab, 12.0, 2000.0).0, y)
  tab.click(css("#step-bands h2"))
  tab.press_in(margin, "right")
  expect cuts(tab) == [12, 36, 42]
  tab.cancel_touch()
  expect cuts(tab) == [24, 36, 42] and tab.value(margin) == "11"
}

test "a second finger can't take over a drag, or lose the boundary that's held" {
  tab = open_at("bands")
  (x, y) = plot_point(tab, 24.0, 2000.0)
  tab.finger_down(css(".plot"), x, y)
  tab.finger_move(css(".plot"), plot_point(tab, 12.0, 2000.0).0, y)
  tab.finger_down(css(".plot"), plot_point(tab, 42.0, 2000.0).0, y, finger: 2)
  expect cuts(tab) == [12, 36, 42]
  tab.cancel_touch()
  expect cuts(tab) == [24, 36, 42]
}
