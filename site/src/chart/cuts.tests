// The crosses of boundaries that are close enough to overlap.
import test_tabs { BrowserTab, css, wait }
import ../helpers { cuts, open_phone, scroll_to, touch }

with test_tabs

fn cross(cut: Int) -> Text { "Remove the boundary after No. {cut}" }

// Taps this many pixels right of a cross's middle, and below it.
fn tap_cross(tab: BrowserTab, cut: Int, right: F64, down: F64 = 0.0) {
  box = tab.bounding_box(cross(cut))
  touch(tab, box.x + box.width / 2.0 + right, box.y + box.height / 2.0 + down)
  tab.finger_up()
  wait(1s)
}

test "a tap on 36's cross removes 36, and one on 37's removes 37" {
  set_time_limit(120s)
  (width, height) = each((390, 844), (320, 568))
  (cut, right, left) = each((36, -6.0, [24, 37].list()), (37, -6.0, [24, 36].list()))
  tab = open_phone(width, height)
  tab.click(css("#step-bands summary"))
  tab.type(css("#step-bands [aria-label='Boundary 3']"), "37")
  scroll_to(tab, "bands", height)
  tap_cross(tab, cut, right)
  expect cuts(tab) == left
}
