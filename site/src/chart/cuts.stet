// The boundaries between the bands. The surface under them does the dragging.
import ../state/design
import ./scale

pub view Cuts(is_editable: Bool) {
  for i, cut in design.bands.cuts key i {
    <div class="cut" style.left="{scale.width(cut)}%">
      if is_editable {
        <button
          class="plain"
          aria-label="Remove the boundary after No. {cut}"
          on.pointerdown={event.stop_propagation()}
          on.click={design.draw_bands(design.bands.without_cut(cut))}
        >
          "×"
        </button>
        <i class="grip"></i>
      }
    </div>
  }
}
