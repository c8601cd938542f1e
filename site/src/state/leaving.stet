// A browser takes the focus from the active element when the reader leaves the page, and gives it
// back when she returns. She hasn't gone to that element, so it mustn't bring anything up.
import browser
import page

var is_away = false

// Stet's tooltips look for the focus themselves, so one that she had closed would open again. It's
// hidden until she moves the focus, or points at something that has a tooltip.
pub var hides_tooltip = false

task watch {
  window.on_focusout(event => lose_focus(event), capture: true)
  window.on_focusin(event => gain_focus(event), capture: true)
  window.on_pointermove(event => {
    if event.target_element?.closest("[data-tip]") is not none { @hides_tooltip = false }
  })
}

fn lose_focus(event: Event) {
  @is_away = event.target_element == document.active_element
  @hides_tooltip = @is_away and not page.exists(".floating-panel:not(.unasked, #house-tip)")
}

fn gain_focus(event: Event) {
  if @is_away { event.stop_propagation() }
  @is_away = false
}
