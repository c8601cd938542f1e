import ../state/presses

// A finger has to go this many pixels along a slider before it's taken to be sliding.
const wobble = 16.0

// Where a finger came down, and the setting that the browser has since moved the slider to.
data Landing { press: PointerEvent, setting: Int? = none }

// A labeled slider, with its setting spelled out beside the label.
pub view Slider(
  label: Str,
  shown: Str,
  setting: Int,
  low: Int,
  high: Int,
  notch: Int = 1,
  on.slide: Int,
) {
  // A slider jumps to a finger as soon as it lands. That finger may only be about to scroll, so the
  // setting is held back until it slides or taps. A scroll gets no pointerup, and one at a slant
  // can go on moving the slider after its pointercancel, so the hold lasts until the touch ends.
  var landing: Landing? = none

  fn release() {
    if presses.locks_sliders { return }
    held = @landing.take() else return
    if held.setting is some(wanted) { on.slide(wanted) }
  }

  fn release_if_sliding(to: PointerEvent) {
    from = @landing?.press else return
    (along, across) = ((to.client_x - from.client_x).abs(), (to.client_y - from.client_y).abs())
    if to.id == from.id and along > max(wobble, across) { release() }
  }

  <label class="slider" data-guarded="slider" on.pointermove={release_if_sliding(event)}>
    <span>{label}</span>
    <b>{shown}</b>
    <input
      type="range"
      aria-label={label}
      aria-valuetext={shown}
      min={low}
      max={high}
      step={notch}
      value={setting}
      on.pointerdown={if event.touch { @landing = Landing { press: event } }}
      on.pointerup={release()}
      on.touchend={@landing = none}
      on.touchcancel={@landing = none}
      on.input={
        if presses.locks_sliders {
          event.stop_propagation()
        } else if edit @landing is some(held) {
          held.setting = value
          event.stop_propagation()
        } else {
          on.slide(value)
        }
      }
    />
  </label>
}
