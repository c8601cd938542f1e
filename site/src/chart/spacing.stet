// Slides the prices' tags sideways until nothing covers them.

// A rectangle in whole pixels, from the plot's top left corner.
pub data Patch { left: Int, top: Int, width: Int, height: Int }

pub fn Patch.overlaps(self, other: Patch) -> Bool {
  // It's true whenever they have a pixel in common.
  spec shares_column = max(@left, other.left) < min(@left + @width, other.left + other.width)
  spec shares_row = max(@top, other.top) < min(@top + @height, other.top + other.height)
  claim if shares_column and shares_row { result }

  @left < other.left + other.width
    and other.left < @left + @width
    and @top < other.top + other.height
    and other.top < @top + @height
}

// `wanted` goes from left to right. Tags give way to the left, where the plot is emptier. Those
// that would then be beyond the first one's place, on the axis, come back to the right.
pub fn spread(wanted: [Patch], handles: [Patch]) -> List<Patch> {
  // Each keeps its size, and stays level with its price.
  claim result.size == wanted.size
  claim every i, tag in result { tag == Patch { ..wanted[i], left: tag.left } }

  // None meets a handle or another tag.
  claim every tag in result {
    every handle in handles { not tag.overlaps(handle) }
  }

  claim every i, tag in result {
    every j in 0..i { not tag.overlaps(result[j]) }
  }

  var tags: List<Patch> = wanted
  for i in reverse 0..tags.size {
    tags[i].left = first_clear(tags[i], -1, handles, tags[i + 1..])
  }

  var placed = List<Patch>()
  for tag in tags {
    start = Patch { ..tag, left: max(tag.left, wanted[0].left) }
    placed.push(Patch { ..tag, left: first_clear(start, 1, handles, placed) })
  }

  placed
}

// Where the tag's left edge comes to rest, if it goes a step at a time until it's in the clear.
fn first_clear(tag: Patch, step: Int, handles: [Patch], others: [Patch]) -> Int {
  var moved = tag
  while handles.any(it => moved.overlaps(it)) or others.any(it => moved.overlaps(it)) {
    moved.left += step
  }

  moved.left
}

test "tags stay put if they can, go left past a handle, and queue up from the axis" {
  wanted = [(0, 100), (5, 95), (100, 50), (200, 0)].map(((left, top)) => Patch {
    left,
    top,
    width: 30,
    height: 10,
  })

  handle = Patch { left: 220, top: 9, width: 10, height: 41 }
  expect spread(wanted, [handle]).map(it => it.left) == [0, 30, 100, 190]
  expect spread([], [handle]) == []
}
