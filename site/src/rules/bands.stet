// Pricing bands, which cut the line of households into runs that each get one price.
import json { Json }
import ./town

pub const most_bands = 6

// The households in places `from..to`.
pub data Band { from: Int, to: Int }

// A cut at 12 falls between the 12th and 13th houses.
pub type Bands { pub readonly cuts: List<Int> }
  claim @cuts.size < most_bands
  claim every cut in @cuts { 0 < cut < town.size }
  // allow(slow-guard): the first claim has already limited the cuts to five.
  claim every later in 0..@cuts.size {
    every earlier in 0..later { @cuts[earlier] < @cuts[later] }
  }

pub Bands is Json

// Takes the cuts in any order, and drops those that `with_cut` would.
pub fn Bands.at(cuts: [Int]) -> Bands {
  claim never panics

  var bands = Bands { cuts: [] }
  for cut in cuts { bands = bands.with_cut(cut) }
  bands
}

pub fn Bands.is_full(self) -> Bool { @cuts.size == most_bands - 1 }

// Changes nothing if the cut is off either end, is there already, or would be one too many.
pub fn Bands.with_cut(self, cut: Int) -> Bands {
  spec is_added = 0 < cut < town.size and @cuts.size < most_bands - 1
  claim every other: Int {
    result.cuts.has(other) == (@cuts.has(other) or (other == cut and is_added))
  }

  if cut <= 0 or cut >= town.size or @cuts.has(cut) or @is_full() { return self }

  var cuts = copy @cuts
  cuts.insert(cuts.find_where(other => other > cut) else cuts.size, cut)
  Bands { cuts }
}

pub fn Bands.without_cut(self, cut: Int) -> Bands {
  claim every other: Int {
    result.cuts.has(other) == (@cuts.has(other) and other != cut)
  }

  var cuts = @cuts
  cuts.remove(@cuts.find(cut) else return self)
  Bands { cuts }
}

// Moves the cut at `index` toward `wanted`, stopping short of its neighbors.
pub fn Bands.nudged(self, index: Int, wanted: Int) -> Bands {
  require 0 <= index < @cuts.size
  claim never panics

  // No cut is lost, and no other is moved.
  claim result.cuts.size == @cuts.size
  claim every i, cut in @cuts { i == index or result.cuts[i] == cut }

  // It gets there, unless a neighbor or an end of the town is in the way.
  spec after = if index == 0 { 0 } else { @cuts[index - 1] }
  spec before = @cuts.get(index + 1) else town.size
  claim result.cuts[index] == max(after + 1, min(wanted, before - 1))

  list = @list()
  @without_cut(@cuts[index]).with_cut(wanted.clamp(list[index].from + 1, list[index + 1].to - 1))
}

// The bands from left to right.
pub fn Bands.list(self) -> List<Band> {
  // None is empty, and they cover the town with no gap or overlap.
  claim result.size > 0 and result[0].from == 0 and result[result.size - 1].to == town.size
  claim every band in result { 0 <= band.from < band.to <= town.size }
  claim every i in 1..result.size { result[i].from == result[i - 1].to }

  // They meet at the cuts, and nowhere else.
  claim result.size == @cuts.size + 1
  claim every i, cut in @cuts { result[i].to == cut }

  List.filled_by(@cuts.size + 1, i => Band {
    from: if i == 0 { 0 } else { @cuts[i - 1] },
    to: if i == @cuts.size { town.size } else { @cuts[i] },
  })
}

test "cuts are kept in order, once each, inside the town and up to the limit" {
  expect Bands.at([30, 10, 30, 0, 48]).list()
    == [Band { from: 0, to: 10 }, Band { from: 10, to: 30 }, Band { from: 30, to: 48 }]
  expect Bands.at([7, 6, 5, 4, 3, 2]).cuts == [3, 4, 5, 6, 7]
  expect Bands.at([1, 47]).without_cut(1).without_cut(9).cuts == [47]
}
