// Every price on the chart can be read.
import test_tabs { BrowserTab, css, open_tab }
import ../helpers { read }

with test_tabs

fn load_bands(tab: BrowserTab, cuts: [Int], margin: Int) {
  list = cuts.map(cut => "{cut}").join(",")
  tab.store(:session, "design", `{"bands": {"cuts": [` + list + `]}, "margin": ` + "{margin}" + `}`)
  tab.reload()
}

test "the grips and crosses don't cover the highest prices" {
  tab = open_tab("/")
  load_bands(tab, [43, 44, 45, 46, 47], 30)
  read(tab, "bands")
  expect tab.texts(css(".price")) == ["$799", "$2,538", "$2,724", "$2,971", "$3,146", "$3,494"]
  handles = tab.bounding_boxes(css(".grip, .cut button"))
  expect tab.bounding_boxes(css(".price span")).count(tag => handles.any(it => it.overlaps(tag)))
    == 0
}

test "the axis leaves out the label that the first band's price would cut into" {
  tab = open_tab("/")
  read(tab, "deductible")
  expect tab.texts(css(".gridline span"))
    == ["$0", "$1,000", "$1,500", "$2,000", "$2,500", "$3,000", "$3,500"]
}
