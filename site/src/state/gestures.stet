// Pressing and dragging on the chart. What a drag does depends on the passage, and on the part of
// the chart that it began in.
import ../rules/bands { Bands }
import ../rules/town
import ./design
import ./lookup
import ./one_price
import ./presses
import ./reading
import ./snapshot { Snapshot }

// A point on the chart, as a number of households from the left and a number of dollars up.
// `reach` is how many households away something can be and still be under the pointer.
pub data Point { across: F64, dollars: Int, reach: F64 }

pub fn Point.place(self) -> Int { @across.floor().to_int_clamped(0, town.size - 1) }

// From top to bottom: the plot, the rows of houses, and the words under their two ends.
pub type Area = plot | streets | ends

type Purpose =
  | pricing
  | guessing(from: Int)
  // `others` are the bands without the cut that's held, and `offset` is from the pointer to it.
  | cutting(others: Bands, offset: F64)
  | looking_up(place: Int)

// It has a snapshot of its own, since a mouse can begin another press while a finger is dragging.
data Drag { pointer: Int, purpose: Purpose, before: Snapshot }

var drag: Drag? = none

pub live is_dragging = @drag is not none

pub fn begin(pointer: Int, area: Area, start: Point) {
  if @is_dragging or presses.is_ignored { return }
  purpose = purpose_at(area, start) else return
  @drag = Drag { pointer, purpose, before: Snapshot.now() }
}

fn purpose_at(area: Area, start: Point) -> Purpose? {
  match (reading.step, area) {
    (:guess, _) => :guessing(start.place())
    (_, :streets) if 0.0 <= start.across <= F64(town.size) => :looking_up(start.place())
    (:premium, :plot) => :pricing
    (step, :plot) if step.edits_bands() and 0.5 <= start.across < F64(town.size) - 0.5 =>
      take_cut(design.bands, start)
    else => none
  }
}

// Takes hold of the cut under the pointer, or else starts a new one. If there's no room for a new
// one, the nearest is brought over instead.
fn take_cut(bands: Bands, start: Point) -> Purpose {
  nearest =
    bands.cuts.min_by(cut => (F64(cut) - start.across).abs()) else return :cutting(bands, 0.0)
  offset = F64(nearest) - start.across
  if offset.abs() <= start.reach { return :cutting(bands.without_cut(nearest), offset) }
  :cutting(if bands.is_full() { bands.without_cut(nearest) } else { bands }, 0.0)
}

pub fn move(pointer: Int, to: Point) {
  if presses.is_ignored { return cancel(pointer) }
  if held_by(pointer) is some(held) { follow(held, to) }
}

pub fn finish(pointer: Int, at: Point) {
  if presses.is_ignored { return cancel(pointer) }
  held = held_by(pointer) else return

  // A tap has had no move, so this is when it takes effect.
  follow(held, at)

  // Ready-made bands only replace her own once she has changed them.
  if held.purpose is :cutting(_, _) and design.bands != held.before.market.bands {
    design.draw_bands(design.bands)
  }

  if held.purpose is :looking_up(place) { lookup.show(place) }

  @drag = none
}

// The browser cancels a drag when it's interrupted, or a finger turns out to be scrolling the page.
pub fn cancel(pointer: Int) {
  held = held_by(pointer) else return
  match held.purpose {
    :pricing => held.before.restore(:premium)
    :guessing(_) => held.before.restore(:guess)
    :cutting(_, _) => held.before.restore(:bands)
    :looking_up(_) => {}
  }

  @drag = none
}

fn follow(held: Drag, to: Point) {
  match held.purpose {
    :pricing => one_price.pick(to.dollars)
    :guessing(from) => one_price.set_guess(held.before.prices.guess.swept(from, to.place()))
    :cutting(others, offset) => {
      design.try_bands(others.with_cut((to.across + offset).round().to_int_clamped(0, town.size)))
    }
    :looking_up(_) => {}
  }
}

fn held_by(pointer: Int) -> Drag? {
  if @drag?.pointer == pointer { @drag } else { none }
}
