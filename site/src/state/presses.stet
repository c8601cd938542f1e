// Decides whether a press counts. It hears each one before any control does.
//
// A touch that stops a glide or has a second finger only moves the page. It's ignored, and whatever
// it had changed is taken back here. A control may ask about that, but never decides it.
//
// Any other press belongs to the control that it's on:
// - On the chart, that's gestures.stet, which takes back a drag that the browser cancels.
// - On a slider, that's Slider, which waits to see that the finger isn't scrolling. It never takes
//   anything back, so an interrupted slide stays unless the markup asks otherwise, as below.
import browser
import ./glide
import ./snapshot { Snapshot }

// An element has these attributes to ask for something on behalf of all that's inside it.
// An ignored touch mustn't be followed by a click.
const guarded = "[data-guarded]"

// The same, for a control that the browser moves to a finger without asking.
const guarded_slider = "[data-guarded=slider]"

// A press that the browser cancels, as it does when a call comes in, is taken back.
const taken_back_if_interrupted = "[data-take-back-if-interrupted]"

// This is about the latest press. It stays as it is until the next, whichever finger lifts first.
pub var is_ignored = false

var is_any_on_a_slider = false

// Once the fingers have lifted, the keys can move a slider though the press is still ignored.
pub live locks_sliders = @is_ignored and @is_any_on_a_slider

var before_press: Snapshot? = none

task watch {
  window.on_pointerdown(event => begin(event), capture: true)
  window.on_pointercancel(event => interrupt(event))

  // On the window these are passive. On a slider, they would stop some slanting scrolls.
  window.on_touchstart(event => count_fingers(event))
  window.on_touchmove(_ => take_back_if_ignored())
  window.on_touchend(event => end_touch(event))
  window.on_touchcancel(event => count_fingers(event))
}

// Waits for the end of a press that counts. A finger that scrolls is canceled, and never comes up.
pub fn wait_for_one_outside(selector: Str) {
  loop {
    await Window.wait_for_press_outside(selector)
    await Window.wait_for(["pointerup"])
    if not @is_ignored { return }
  }
}

fn begin(event: browser.PointerEvent) {
  stopped_a_glide = glide.end()
  @is_ignored = event.pointer_type == "touch" and (stopped_a_glide or not event.is_primary)
  if event.is_primary { @before_press = Snapshot.now() }
}

// A finger that lands while another is scrolling gets no pointer events, but still moves a slider.
fn count_fingers(event: TouchEvent) {
  if event.touches.size > 1 { @is_ignored = true }
  @is_any_on_a_slider = event.touches.any(it => is_within(it.target, guarded_slider))
}

fn end_touch(event: TouchEvent) {
  count_fingers(event)
  take_back_if_ignored()

  // The browser may still take the touch for a tap, and follow it with a mouse's press and click.
  if @is_ignored and is_within(event.target, guarded) and event.cancelable {
    event.prevent_default()
  }
}

fn interrupt(event: browser.PointerEvent) {
  if is_within(event.target, taken_back_if_interrupted) { take_back() }
}

// The first finger may have begun to slide before the second landed.
fn take_back_if_ignored() {
  if @is_ignored { take_back() }
}

fn take_back() {
  if @before_press is some(settings) { settings.restore(:everything) }
}

fn is_within(target: EventTarget?, selector: Str) -> Bool {
  target?.as<browser.Element>()?.closest(selector) is not none
}
