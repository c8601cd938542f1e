// The part of the chart that can be pressed and dragged.
import page
import ../rules/town
import ../state/gestures { Area, Point }
import ../state/lookup
import ./scale

pub view Surface(children: view()) {
  <div
    class="surface"
    on.pointerdown={press(event)}
    on.pointermove={move(event)}
    on.pointerup={gestures.finish(event.id, point_of(event))}
    on.pointercancel={gestures.cancel(event.id)}
  >
    children()
  </div>
}

fn press(event: PointerEvent) {
  // On a Mac, a press with Ctrl opens a menu, and its release is never reported.
  if event.button != 0 or event.ctrl { return }

  // The crosses are above the plot, where the second half of a double click mustn't draw anything.
  if event.client_y < plot().y { return }

  gestures.begin(event.id, area_of(event), point_of(event))

  // A finger may only be about to scroll, so it changes nothing until it moves or lifts.
  if not event.touch { gestures.move(event.id, point_of(event)) }
}

fn move(event: PointerEvent) {
  if gestures.is_dragging {
    gestures.move(event.id, point_of(event))
  } else if not event.touch and lookup.place is some(place) {
    // A mouse that has moved on has tooltips of its own.
    if area_of(event) != :streets or point_of(event).place() != place { lookup.close() }
  }
}

fn area_of(event: PointerEvent) -> Area {
  rows = page.rect(".streets") else panic("the surface holds the streets")
  if event.client_y < rows.y { return :plot }
  if event.client_y <= rows.y + rows.height { :streets } else { :ends }
}

fn point_of(event: PointerEvent) -> Point {
  box = plot()
  across = (event.client_x - box.x) / box.width * F64(town.size)
  dollars = (1.0 - (event.client_y - box.y) / box.height) * F64(scale.ceiling)
  reach = (if event.touch { 18.0 } else { 9.0 }) / box.width * F64(town.size)
  Point { across, dollars: dollars.round().to_int_clamped(0, scale.ceiling), reach }
}

fn plot() -> page.Rect { page.rect(".plot") else panic("the surface holds the plot") }
