// Every figure on the chart can be read.
import random
import test_tabs { BoundingBox, BrowserTab, css, open_tab, wait }
import ../helpers { load_bands, open_phone, read, read_in_window, set_all, sums }

with test_tabs

test "the grips and crosses don't cover the highest prices" {
  tab = open_tab("/")
  load_bands(tab, [43, 44, 45, 46, 47], 30)
  read(tab, "bands")
  expect tab.texts(css(".price")) == ["$799", "$2,538", "$2,724", "$2,971", "$3,146", "$3,494"]
  handles = tab.bounding_boxes(css(".grip, .cut button"))
  expect tab.bounding_boxes(css(".price span")).count(tag => handles.any(it => it.overlaps(tag)))
    == 0
}

test "the axis leaves out the label that the first band's price would cut into" {
  tab = open_tab("/")
  read(tab, "deductible")
  expect tab.texts(css(".gridline span"))
    == ["$0", "$1,000", "$1,500", "$2,000", "$2,500", "$3,000", "$3,500"]
}

const screens = [(1280, 800), (390, 800), (320, 568), (640, 360)]

fn middle(box: BoundingBox) -> F64 { box.y + box.height / 2.0 }

// Each tag is on the screen, level with its own line, and clear of all else that has to be read or
// pressed. A label of the axis is only left out for a tag that touches it.
fn expect_readable(tab: BrowserTab, width: Int) {
  tags = tab.bounding_boxes(css(".price span"))
  lines = tab.bounding_boxes(css(".price"))
  others = tab.bounding_boxes(css(".grip, .cut button, .gridline span, .legend"))
  for i, tag in tags {
    expect 0.0 <= tag.x <= F64(width) - tag.width
    expect (middle(tag) - middle(lines[i])).abs() < 1.0
    expect (others + tags[..i]).filter(it => it.overlaps(tag)) == []
  }

  labels = tab.texts(css(".gridline span"))
  gridlines = tab.bounding_boxes(css(".gridline:not(.minor)"))
  for i, label in ["$0", "$1,000", "$2,000", "$3,000"] {
    line = gridlines[i]
    expect labels.has(label)
      or tags.any(it => it.x < line.x and (middle(it) - line.y).abs() <= it.height + line.height)
  }
}

test "whatever the bands and the screen, every price can be read" {
  set_time_limit(120s)
  var settings: List<(List<Int>, Int)> = [
    ([24, 36, 42], 10),
    ([43, 44, 45, 46, 47], 30),
    ([1, 2, 3, 4, 5], 0),
    ([20, 29, 38, 46, 47], 30),
  ]

  var rng = random.new(5)
  for count in 2..=5 {
    var places = List.filled_by(47, i => Int(i) + 1)
    rng.shuffle(edit places)
    settings.push((places[..count].sorted(), rng.below(31)))
  }

  (width, height) = screens[each(0..screens.size)]
  tab = open_phone(width, height)
  for (cuts, margin) in settings {
    load_bands(tab, cuts, margin)
    for step in ["bands", "deductible"] {
      read_in_window(tab, step, height)
      expect tab.count(css(".at-{step} .price")) == cuts.size + 1
      expect_readable(tab, width)
    }
  }
}

test "the rate review's prices can be read, from the lowest to several at $3,500" {
  set_time_limit(120s)
  (cuts, margin, change) = each(
    ([1, 2, 3, 4, 5].list(), 0, -20),
    ([43, 44, 45, 46, 47].list(), 30, 30),
    ([8, 16, 24, 32, 40].list(), 30, 30),
    (List<Int>(), 30, 30),
  )

  tab = open_phone(320, 568)
  load_bands(tab, cuts, margin)
  for year in 2..=5 { set_all(tab, year, change) }
  for (width, height) in screens {
    tab.resize(width, height)
    read_in_window(tab, "review", height)
    expect tab.count(css(".at-review .price")) == cuts.size + 1
    expect tab.bounding_box(css(".plot")).height >= 70.0
    expect_readable(tab, width)
  }
}

test "one price for everyone can be read too, as the price and the window change" {
  set_time_limit(120s)
  tab = open_tab("/")
  for (width, height) in screens {
    tab.resize(width, height)
    for step in ["premium", "renewal-3", "renewal-5", "who_pays", "any_price"] {
      read_in_window(tab, step, height)
      expect_readable(tab, width)
    }

    for price in ["2950", "1000"] {
      tab.type("Try any price", price)
      wait(1s)
      expect_readable(tab, width)
    }
  }
}

test "a large loss keeps its minus sign beside it, on a small phone on its side" {
  tab = open_phone(640, 360)
  load_bands(tab, [1, 2, 3, 4, 5], 0)
  read_in_window(tab, "deductible", 360)
  expect sums(tab)[2] == "−$11,419.00"
  amounts = tab.bounding_boxes(css(".stage .sums dd"))
  expect amounts[2].height == amounts[0].height
}

test "on each screen, the longest sums stay on one line, in the chart and in the ledger" {
  tab = open_phone(320, 568)
  load_bands(tab, [1, 2, 3, 4, 5], 0)
  for (width, height) in screens {
    tab.resize(width, height)
    read_in_window(tab, "deductible", height)
    for part in [".stage", ".ledger"] {
      amounts = tab.bounding_boxes(css("{part} .sums dd"))
      expect amounts.all(it => (it.y, it.height) == (amounts[0].y, amounts[0].height))
    }

    expect not tab.overflows_horizontally(css(".sums"))
  }
}
