// Whether the page is still scrolling. A browser doesn't say that a finger has stopped a glide, so
// this goes by how lately the page moved.
import browser

// The page is at rest once it hasn't scrolled for this long.
const settling_time = 200ms

var is_gliding = false

task watch {
  // A page that's zoomed can glide without the window scrolling.
  if window.visual_viewport is some(zoomed) { zoomed.on_scroll(_ => note_scroll()) }
  window.on_scroll(_ => note_scroll())
}

// One scroll by itself is a jump, as when the text above changes its height, and not a glide.
fn note_scroll() {
  @is_gliding = settle.running
  settle()
}

action settle() {
  restart if running

  await sleep(settling_time)

  // A page that was too busy to hear of its scrolling does so before its next frame.
  _ = await Window.next_frame()
  @is_gliding = false
}

// Ends any glide, and returns whether there was one. Every press does this, so quick taps that each
// make the page jump don't add up to another.
pub fn end() -> Bool {
  settle.stop()
  replace(edit @is_gliding, false)
}
