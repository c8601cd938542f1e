// Keeps a button still on the screen while the text above it changes its height.
import browser
import page

// Where the page has just scrolled itself to.
var steadied_at: F64? = none

// Scrolls as far as the next change moves this element, so that it stays under the reader's finger.
pub action keep_still(selector: Text) {
  restart if running

  (top, scrolled) = (top_on_screen(selector), window.scroll_y)
  await next_draw()
  window.scroll_by(top: top_on_screen(selector) - top)
  if window.scroll_y != scrolled { @steadied_at = window.scroll_y }
}

// The page scrolls by whole pixels, and the fractions would add up from one press to the next.
fn top_on_screen(selector: Str) -> F64 { (page.rect(selector) else panic("it's drawn")).y.round() }

// Whether the scroll that was just heard came from `keep_still`. It's true only once for each.
pub fn take_own_scroll() -> Bool { @steadied_at.take() == window.scroll_y }
