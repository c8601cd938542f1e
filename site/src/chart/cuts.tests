// The crosses of boundaries that are close enough to overlap.
import test_tabs { css, wait }
import ../helpers { cuts, load_bands, open_phone, point_on, read_in_window, tap_at }

with test_tabs

fn cross(cut: Int) -> Text { "Remove the boundary after No. {cut}" }

test "a tap on 36's cross or just left of it removes 36, and one on 37's removes 37" {
  set_time_limit(120s)
  (width, height) = each((390, 844), (320, 568))
  (cut, right, left) =
    each((36, -6.0, [24, 37].list()), (36, -10.0, [24, 37].list()), (37, -6.0, [24, 36].list()))
  tab = open_phone(width, height)
  tab.click(css("#step-bands summary"))
  tab.type(css("#step-bands [aria-label='Boundary 3']"), "37")
  read_in_window(tab, "bands", height)
  tap_at(tab, point_on(tab, cross(cut), pixels: (right, 0.0)), pause: 1s)
  expect cuts(tab) == left
}

test "a tap on any part of a cross that shows removes that boundary, and no other" {
  set_time_limit(300s)
  (width, height, drawn) = each(
    (320, 568, [43, 44, 45, 46, 47].list()),
    (390, 844, [1, 2, 4, 7, 8].list()),
    (640, 360, [24, 25].list()),
  )

  tab = open_phone(width, height)
  load_bands(tab, drawn, 10)
  read_in_window(tab, "deductible", height)
  boxes = tab.bounding_boxes(css(".cut button"))
  radius = boxes[0].width / 2.0
  for i, cut in drawn {
    // These are its middle and points just inside its rim.
    for (right, down) in [
      (0.0, 0.0), (-7.5, 0.0), (-5.0, -5.0), (-5.0, 5.0), (0.0, -7.5), (0.0, 7.5), (7.5, 0.0),
    ] {
      // Each cross is drawn over those on its left.
      if boxes[i + 1..].any(it => (it.x - boxes[i].x - right).hypot(down) < radius + 1.5) {
        continue
      }

      tap_at(tab, point_on(tab, cross(cut), pixels: (right, down)), pause: 1s)
      expect cuts(tab) == drawn.filter(it => it != cut)
      load_bands(tab, drawn, 10)
      wait(1s)
    }
  }

  // A key goes by the focus, wherever the last finger was.
  tab.finger_down(cross(drawn[0]), 2.0, radius)
  tab.cancel_touch()
  tab.press_in(cross(drawn[1]), "enter")
  expect cuts(tab) == drawn.filter(it => it != drawn[1])
}
