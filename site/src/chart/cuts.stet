// The boundaries between the bands. The surface under them does the dragging.
import browser
import page
import ../state/design
import ./scale

pub view Cuts(is_editable: Bool) {
  // Where crosses overlap, the browser may hand a tap to a neighbor of the one that was touched.
  // Only the press still says where the finger was.
  var touched: Int? = none

  fn press(event: PointerEvent) {
    event.stop_propagation()
    @touched = if event.touch { cross_at(event) } else { none }
  }

  fn remove(clicked: Int, event: PointerEvent) {
    // A key's click has no count, and goes by the focus.
    meant = if event.click_count == 0 { clicked } else { @touched else clicked }
    design.draw_bands(design.bands.without_cut(meant))
  }

  for i, cut in design.bands.cuts key i {
    <div class="cut" style.left="{scale.width(cut)}%">
      if is_editable {
        <button
          class="plain"
          aria-label="Remove the boundary after No. {cut}"
          data-cut={cut}
          on.pointerdown={press(event)}
          on.click={remove(cut, event)}
        >
          "×"
        </button>
        <i class="grip"></i>
      }
    </div>
  }
}

// The cross that shows at this point, or for a near miss, the closest.
fn cross_at(press: PointerEvent) -> Int? {
  plot = page.rect(".plot") else panic("the plot is always drawn")
  across = (press.client_x - plot.x) / plot.width * 100.0
  document.element_from_point(press.client_x, press.client_y)?.get_attribute("data-cut")?.to_int()
    else design.bands.cuts.min_by(cut => (scale.width(cut) - across).abs())
}
