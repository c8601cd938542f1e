// Pressing and dragging on the chart. What a drag does depends on the passage, and on the part of
// the chart that it began in.
import ../rules/bands { Bands }
import ../rules/guess { Guess }
import ../rules/money { Usd }
import ../rules/town
import ./design
import ./fingers
import ./lookup
import ./one_price
import ./reading

// A point on the chart, as a number of households from the left and a number of dollars up.
// `reach` is how many households away something can be and still be under the pointer.
pub data Point { across: F64, dollars: Int, reach: F64 }

pub fn Point.place(self) -> Int { @across.floor().to_int_clamped(0, town.size - 1) }

// From top to bottom: the plot, the rows of houses, and the words under their two ends.
pub type Area = plot | streets | ends

// A drag that changes something keeps what there was before, to put back if it's interrupted.
type Purpose =
  | pricing(before: Usd)
  | guessing(before: Guess, from: Int)
  // `others` are the bands without the cut that's held, and `offset` is from the pointer to it.
  | cutting(before: Bands, others: Bands, offset: F64)
  | looking_up(place: Int)

data Drag { pointer: Int, purpose: Purpose }

var drag: Drag? = none

pub live is_dragging = @drag is not none

pub fn begin(pointer: Int, area: Area, start: Point) {
  if @is_dragging or fingers.is_ignored { return }
  purpose = purpose_at(area, start) else return
  @drag = Drag { pointer, purpose }
}

fn purpose_at(area: Area, start: Point) -> Purpose? {
  match (reading.step, area) {
    (:guess, _) => :guessing(one_price.guess, start.place())
    (_, :streets) if 0.0 <= start.across <= F64(town.size) => :looking_up(start.place())
    (:premium, :plot) => :pricing(one_price.premium)
    (step, :plot) if step.edits_bands() and 0.5 <= start.across < F64(town.size) - 0.5 =>
      take_cut(design.bands, start)
    else => none
  }
}

// Takes hold of the cut under the pointer, or else starts a new one. If there's no room for a new
// one, the nearest is brought over instead.
fn take_cut(bands: Bands, start: Point) -> Purpose {
  nearest = bands.cuts.min_by(cut => (F64(cut) - start.across).abs())
    else return :cutting(bands, bands, 0.0)
  offset = F64(nearest) - start.across
  if offset.abs() <= start.reach { return :cutting(bands, bands.without_cut(nearest), offset) }
  :cutting(bands, if bands.is_full() { bands.without_cut(nearest) } else { bands }, 0.0)
}

pub fn move(pointer: Int, to: Point) {
  if fingers.is_ignored { return cancel(pointer) }
  purpose = held_by(pointer) else return
  match purpose {
    :pricing(_) => one_price.pick(to.dollars)
    :guessing(before, from) => one_price.set_guess(before.swept(from, to.place()))
    :cutting(_, others, offset) => {
      design.try_bands(others.with_cut((to.across + offset).round().to_int_clamped(0, town.size)))
    }
    :looking_up(_) => {}
  }
}

pub fn finish(pointer: Int, at: Point) {
  move(pointer, at)
  purpose = held_by(pointer) else return

  // Ready-made bands only replace her own once she has changed them.
  if purpose is :cutting(before, _, _) and design.bands != before {
    design.draw_bands(design.bands)
  }

  if purpose is :looking_up(place) { lookup.show(place) }

  @drag = none
}

// The browser cancels a drag when a finger turns out to be scrolling the page.
pub fn cancel(pointer: Int) {
  purpose = held_by(pointer) else return
  match purpose {
    :pricing(before) => one_price.pick(before.to_int(:down))
    :guessing(before, _) => one_price.set_guess(before)
    :cutting(before, _, _) => design.try_bands(before)
    :looking_up(_) => {}
  }

  @drag = none
}

fn held_by(pointer: Int) -> Purpose? {
  if @drag is some(drag) and drag.pointer == pointer { drag.purpose } else { none }
}
