// The tooltip of a household that has been looked up. Stet's own tooltips don't open for a finger.
import page
import widgets/floating
import ../state/lookup

// With a smaller gap, the browser takes a tap at the top of the rows for one on the tooltip.
const above_the_rows = floating.Placement { side: :top, align: :center, gap: 16 }

// A press on it goes no further, so closing it can't change the bands underneath.
pub view HouseTip(description: Str) {
  task give_way_to_the_keys {
    await Window.wait_for(["keydown"])
    lookup.close()
  }

  task close_once_out_of_sight {
    await page.watch_rect(".streets", found => {
      if found is some(rows) and not (-rows.height < rows.y < F64(Window.size().1)) {
        lookup.close()
      }
    })
  }

  <floating.Panel id="house-tip" anchor={:element(".looked-up")} placement={above_the_rows}>
    // It stays until the click, which would otherwise land on any cross that it covers.
    // allow(a11y): any key closes it too.
    <div role="tooltip" on.pointerup={event.stop_propagation()} on.click={lookup.close()}>
      {description}
    </div>
  </floating.Panel>
}
