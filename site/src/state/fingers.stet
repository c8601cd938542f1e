// Tells a finger that means to change something from one that only moves the page.
import browser

// The page is at rest once it hasn't scrolled for this long.
const settling_time = 200ms

// Whether the latest press is only there to stop the page, and so mustn't change anything.
pub var is_ignored = false

var is_gliding = false

task watch {
  window.on_scroll(_ => note_scroll())
  window.on_pointerdown(event => begin_press(event), capture: true)
  window.on_touchend(event => withhold_click(event))
}

// One scroll by itself is a jump, as when the text above changes its height, and not a glide.
fn note_scroll() {
  @is_gliding = settle.running
  settle()
}

action settle() {
  restart if running

  await sleep(settling_time)

  // A page that was too busy to hear of its scrolling does so before its next frame.
  _ = await Window.next_frame()
  @is_gliding = false
}

fn begin_press(event: browser.PointerEvent) {
  @is_ignored = event.pointer_type == "touch" and @is_gliding

  // This press ends the glide. Quick taps that each make the page jump don't add up to another.
  settle.stop()
  @is_gliding = false
}

// The browser may still take the touch for a tap, and follow it with a mouse's press and click.
fn withhold_click(event: TouchEvent) {
  control = event.target_element?.closest(".slider, .stage, .house-picker")
  if @is_ignored and event.cancelable and control is not none { event.prevent_default() }
}
