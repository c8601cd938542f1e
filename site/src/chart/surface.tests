// Looking up a household by pressing the rows of houses.
import test_tabs { BrowserTab, css, open_tab, role, wait }
import ../helpers {
  cuts, houses, open_phone, plot_point, point_on, read, read_in_window, tap_at, tip_in_place, touch,
}

with test_tabs

fn tap_rows(tab: BrowserTab, place: Int, down: F64 = 0.5) {
  tap_at(tab, point_on(tab, css(".streets"), share: ((F64(place) + 0.5) / 48.0, down)))
}

test "a tap on a house shows who lives there" {
  tab = open_phone(390, 800)
  read_in_window(tab, "limits", 800)
  tap_at(tab, point_on(tab, css("#house-30")))
  expect tab.texts(role(:tooltip))
    == ["No. 30, Thorne. Expected claims $641.70. Will pay up to $1,006.70."]

  tap_at(tab, point_on(tab, css("#house-48")))
  expect tab.texts(role(:tooltip))
    == ["No. 48, Marsh. Expected claims $2,687.55. Will pay up to $2,907.55."]
  tip = tab.bounding_box(css(".floating-panel"))
  expect tip.x >= 0.0 and tip.x + tip.width <= 390.0
}

test "a tap or a click on a house leaves the bands alone" {
  is_finger = each(true, false)
  tab = open_phone(390, 800)
  read_in_window(tab, "deductible", 800)
  halves = css("#step-deductible button", text: "Halves")
  tab.click(halves)
  wait(1s)
  if is_finger { tap_at(tab, point_on(tab, css("#house-10"))) } else { tab.click(css("#house-10")) }
  wait(1s)
  expect cuts(tab) == [24]
  expect tab.attribute(halves, "aria-pressed") == "true"
  expect tab.has_text(role(:tooltip), "No. 10, Kowalski.")
  tab.click(css("#step-deductible button", text: "Your own"))
  expect cuts(tab) == [24, 36, 42]
}

test "in every picture, a tap anywhere in the rows shows that column's household on the screen" {
  set_time_limit(120s)
  (width, height) = each((320, 568), (640, 360))
  tab = open_phone(width, height)
  for step in [
    "claims", "limits", "by_limit", "premium", "renewal-1", "renewal-2", "verdict", "any_price",
    "bands", "rival", "deductible", "review", "who_pays",
  ] {
    // Scrolling only as far as the first passage would leave the houses below the window.
    if step == "claims" { tab.tap("Meet the town ↓") } else { read_in_window(tab, step, height) }
    expect tab.texts(role(:tooltip)) == []
    passage = tab.bounding_box(css("#step-{step}"))
    for (place, down) in [(0, 0.95), (20, 0.05), (47, 0.5)] {
      tap_rows(tab, place, down: down)
      expect tab.texts(role(:tooltip)) == [tip_in_place(tab, place) else panic("it has a tip")]
      tip = tab.bounding_box(css(".floating-panel"))
      expect 0.0 <= tip.x <= F64(width) - tip.width and 0.0 <= tip.y <= F64(height) - tip.height
    }

    expect tab.bounding_box(css("#step-{step}.current")) == passage
    expect tab.stored_keys(:session) == []
  }
}

test "no press that begins below the plot changes the bands, wherever it ends" {
  set_time_limit(120s)
  is_finger = each(false, true)
  tab = open_tab("/")
  for (step, preset) in [("bands", "One band"), ("rival", "Sixths"), ("deductible", "Halves")] {
    tab.click(css("#step-bands button", text: preset))
    read(tab, step)
    before = (cuts(tab), tab.stored(:session, "design"))
    for part in [css(".streets"), css(".ends")] {
      // A press on a boundary and one beside it, a drag along, and a drag up into the plot.
      for (from, to, y) in [
        (24.0, 24.0, 2.0), (9.5, 9.5, 2.0), (24.0, 30.0, 2.0), (12.0, 20.0, -30.0),
      ] {
        (start, end) = (plot_point(tab, from, 0.0).0, plot_point(tab, to, 0.0).0)
        if is_finger {
          tab.finger_down(part, start, 2.0)
          tab.finger_move(part, end, y)
          tab.finger_up()
        } else {
          tab.point_at(part, start, 2.0)
          tab.pointer_down()
          tab.point_at(part, end, y)
          tab.pointer_up()
        }

        expect (cuts(tab), tab.stored(:session, "design")) == before
      }
    }
  }
}

test "a finger that scrolls from the rows or the tooltip neither opens it nor closes it" {
  tab = open_phone(390, 800)
  read_in_window(tab, "deductible", 800)
  for (start, tips) in [(".streets", 0), (".streets", 1), ("#house-tip", 1)] {
    before = tab.bounding_box(css(".text")).y
    box = tab.bounding_box(css(start))
    touch(tab, box.x + 200.0, box.y + 80.0)
    tab.finger_move(css(start), 200.0, 20.0)
    tab.finger_up()
    wait(1s)
    expect tab.bounding_box(css(".text")).y < before
    expect tab.texts(role(:tooltip)).size == tips
    tap_rows(tab, 9)
  }
}

test "a tap anywhere else closes the tooltip" {
  tab = open_phone(390, 800)
  read_in_window(tab, "limits", 800)
  for elsewhere in ["#step-limits h2", "figcaption", ".plot", ".ends", ".floating-panel"] {
    for _ in 0..2 {
      tap_rows(tab, 9)
      expect tab.has_text(role(:tooltip), "Kowalski")
    }

    tap_at(tab, point_on(tab, css(elsewhere)))
    expect tab.texts(role(:tooltip)) == []
  }
}

test "a tap on the tooltip doesn't reach the plot or the cross under it" {
  tab = open_phone(320, 568)
  read_in_window(tab, "deductible", 568)
  cross = tab.bounding_box("Remove the boundary after No. 24")
  for (x, y) in [(cross.x + 8.0, cross.y + 8.0), (cross.x - 50.0, cross.y + 50.0)] {
    tap_rows(tab, 38)
    tip = tab.bounding_box(css(".floating-panel"))
    expect tip.x < x < tip.x + tip.width and tip.y < y < tip.y + tip.height
    tap_at(tab, (x, y), pause: 1s)
    expect tab.texts(role(:tooltip)) == [] and cuts(tab) == [24, 36, 42]
  }
}

test "a tapped tooltip gives way to the mouse's or the keys', and doesn't outstay the chart" {
  tab = open_tab("/")
  read(tab, "who_pays")
  tap_at(tab, point_on(tab, css("#house-10")))
  tab.press("right")
  wait(1s)
  expect tab.texts(role(:tooltip)).map(it => it.cut(',').0) == ["No. 11"]

  tap_at(tab, point_on(tab, css("#house-10")))
  tab.hover(css("#house-29"))
  expect tab.count(css("#house-tip")) == 0

  // Just after a touch, Stet's tooltip may take a second move of the mouse to catch up.
  tab.hover(css("#house-30"))
  wait(1s)
  expect tab.texts(role(:tooltip)).map(it => it.cut(',').0) == ["No. 30"]

  tap_at(tab, point_on(tab, css("#house-10")))
  expect tab.texts(role(:tooltip)).map(it => it.cut(',').0) == ["No. 10"]
  tab.scroll_by(css("html"), 0.0, 2000.0)
  wait(1s)
  expect tab.texts(role(:tooltip)) == []
}

test "while she's guessing, a tap in the rows only changes the guess" {
  tab = open_phone(390, 800)
  read_in_window(tab, "guess", 800)
  tap_rows(tab, 9, down: 0.9)
  expect houses(tab, ".on-will_leave") == [10] and tab.texts(role(:tooltip)) == []
}

test "a tap on the plot above the tooltip closes it, and also draws a boundary" {
  tab = open_phone(390, 844)
  read_in_window(tab, "bands", 844)
  tap_at(tab, point_on(tab, css("#house-10")))
  expect tab.has_text(role(:tooltip), "No. 10, Kowalski.")
  tap_at(tab, point_on(tab, css(".plot"), share: (30.0 / 48.0, 0.25)))
  expect tab.texts(role(:tooltip)) == [] and cuts(tab) == [24, 30, 36, 42]
}
