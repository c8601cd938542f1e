// Measures the chart as it's drawn, to find room for the figures on it.
import page { Rect }
import ./scale
import ./scene { PriceLine }
import ./spacing { Patch }

pub data Labels {
  // How many pixels each price's tag is moved to the right, from the start of its line.
  shifts: List<Int> = [],
  // The amounts on the axis that a tag would cut into.
  left_out: List<Int> = [],
}

pub fn Labels.measure(prices: [PriceLine]) -> Labels {
  plot = page.rect(".plot") else panic("the plot is always drawn")

  // A line may still be gliding to its price, so only its tag's size is taken from the screen.
  var tags = parts(".price", "span")
  for i, edit tag in tags {
    tag.x = plot.x + plot.width * scale.width(prices[i].from) / 100.0 - tag.width
    tag.y =
      plot.y + plot.height * (1.0 - scale.height(prices[i].premium) / 100.0) - tag.height / 2.0
  }

  wanted = tags.map(it => patch(it, plot))
  handles = (parts(".cut", ".grip") + parts(".cut", "button")).map(it => patch(it, plot))
  var labels = Labels {}
  for i, placed in spacing.spread(wanted, handles) {
    shift = placed.left - wanted[i].left
    labels.shifts.push(shift)
    tags[i].x += F64(shift)
  }

  for i, label in parts(".gridline", "span") {
    if tags.any(it => it.overlaps(label)) { labels.left_out.push(i * scale.grid_step) }
  }

  labels
}

// Where this part of each such element is.
fn parts(element: Str, part: Str) -> List<Rect> {
  var found = List<Rect>()
  while page.rect(".plot > :nth-child({found.size + 1} of {element}) {part}") is some(rect) {
    found.push(rect)
  }

  found
}

// All the pixels that it touches.
fn patch(rect: Rect, plot: Rect) -> Patch {
  (x, y) = (rect.x - plot.x, rect.y - plot.y)
  (left, top) = (whole(x.floor()), whole(y.floor()))
  Patch {
    left,
    top,
    width: whole((x + rect.width).ceil()) - left,
    height: whole((y + rect.height).ceil()) - top,
  }
}

fn whole(pixels: F64) -> Int {
  pixels.to_int() else panic("a position on the screen is finite")
}
