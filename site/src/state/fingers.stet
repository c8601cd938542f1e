// Tells a finger that means to change something from one that only moves the page.
import browser
import ./snapshot { Snapshot }

// The page is at rest once it hasn't scrolled for this long.
const settling_time = 200ms

// Whether the latest press mustn't change anything, because it stopped a glide or has had a second
// finger. It stays that way until the next, whichever finger lifts first.
pub var is_ignored = false

pub var is_any_on_a_slider = false

var before_press: Snapshot? = none

var is_gliding = false

task watch {
  // A page that's zoomed can glide without the window scrolling.
  if window.visual_viewport is some(zoomed) { zoomed.on_scroll(_ => note_scroll()) }
  window.on_scroll(_ => note_scroll())

  window.on_pointerdown(event => begin_press(event), capture: true)
  window.on_pointercancel(event => interrupt(event))

  // On the window these are passive. On a slider, they would stop some slanting scrolls.
  window.on_touchstart(event => count_fingers(event))
  window.on_touchmove(_ => take_back_slide())
  window.on_touchend(event => end_touch(event))
  window.on_touchcancel(event => count_fingers(event))
}

// One scroll by itself is a jump, as when the text above changes its height, and not a glide.
fn note_scroll() {
  @is_gliding = settle.running
  settle()
}

action settle() {
  restart if running

  await sleep(settling_time)

  // A page that was too busy to hear of its scrolling does so before its next frame.
  _ = await Window.next_frame()
  @is_gliding = false
}

fn begin_press(event: browser.PointerEvent) {
  @is_ignored = event.pointer_type == "touch" and (@is_gliding or not event.is_primary)
  if event.is_primary { @before_press = Snapshot.now() }

  // This press ends the glide. Quick taps that each make the page jump don't add up to another.
  settle.stop()
  @is_gliding = false
}

// A finger that lands while another is scrolling gets no pointer events, but still moves a slider.
fn count_fingers(event: TouchEvent) {
  if event.touches.size > 1 { @is_ignored = true }
  @is_any_on_a_slider = event.touches.any(it => is_within(it.target, ".slider"))
}

// The first finger may have begun to slide before the second landed.
fn take_back_slide() {
  if @is_ignored { take_back() }
}

// The browser may cancel a slide partway, as it does when a call comes in.
fn interrupt(event: browser.PointerEvent) {
  if is_within(event.target, "[data-take-back-if-interrupted]") { take_back() }
}

fn take_back() {
  if @before_press is some(settings) { settings.restore(:everything) }
}

fn end_touch(event: TouchEvent) {
  count_fingers(event)
  take_back_slide()

  // The browser may still take the touch for a tap, and follow it with a mouse's press and click.
  is_on_control = is_within(event.target, ".slider, .stage, .house-picker")
  if @is_ignored and is_on_control and event.cancelable { event.prevent_default() }
}

fn is_within(target: EventTarget?, selector: Str) -> Bool {
  target?.as<browser.Element>()?.closest(selector) is not none
}
