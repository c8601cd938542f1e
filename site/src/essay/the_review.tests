// The figures here are the owner's, unless a comment works one out.
import test_tabs { BrowserTab, css, open_tab }
import ../helpers { column, cuts, drag_across, drawn_dollars, houses_on, read, sums }

with test_tabs

fn open_review() -> BrowserTab {
  tab = open_tab("/")
  read(tab, "review")
  tab
}

fn prices(tab: BrowserTab) -> List<Text> { tab.texts(css(".price")) }

// The numbers of the houses that have this mark.
fn marked(tab: BrowserTab, mark: Str) -> List<Int> {
  var houses = List<Int>()
  for i in 1..=tab.count(css(".lot.{mark}")) {
    number = tab.attribute(css(".lot:nth-child({i} of .{mark})"), "data-house")
    houses.push(number?.to_int() else panic("a house has a number"))
  }

  houses
}

test "the chart starts at year 2, and marks who has just left" {
  tab = open_review()
  expect tab.texts(css("figcaption")) == ["Your book in year 2"]
  expect prices(tab) == ["$381", "$816", "$1,588", "$2,551"]
  expect sums(tab)[2] == "−$261.70"
  expect (marked(tab, "left"), marked(tab, "joined")) == ([12, 13, 14, 39, 46], [])
  expect houses_on(tab, "lean") == [41, 47]

  // No. 47 pays 70% of $2,551, and is expected to claim 21.04% of $8,000.
  expect drawn_dollars(tab, ".lean-price:nth-child(4 of .lean-price)", "bottom") == "1785.70"
  expect tab.attribute(css(column(47)), "data-tip")
    == "No. 47, Weir. Expected claims $2,419.60. Will pay up to $2,664.60, or $1,901.25 with the "
      + "higher deductible. Offered your $2,551, your discounted $1,785.70 and the rival's $2,782.54. "
      + "Pays you $1,785.70 with the higher deductible, which cuts those claims to $1,683.20. "
      + "Has just switched policies."
  expect (tab.attribute(css(column(39)), "data-tip") else "").ends_with(
    "Uninsured. Has just left you."
  )
}

test "year 1 is chapter 6's market, with nobody marked" {
  tab = open_review()
  expect tab.texts(css(".legend :is(.key-left, .key-joined)")) == ["Left", "Joined"]
  tab.click("Year 1")
  expect prices(tab) == ["$362", "$777", "$1,512", "$2,429"]
  expect sums(tab) == ["$21,067.10", "$21,786.15", "−$719.05"]
  expect tab.count(css(".lot.left, .lot.joined, .key-left, .key-joined")) == 0
}

test "a press or a drag on the plot draws no boundary, and there's no cross or grip" {
  tab = open_review()
  for (from, to) in [(12.0, 12.0), (24.0, 30.0)] { drag_across(tab, from, to) }
  expect cuts(tab) == [24, 36, 42] and tab.stored_keys(:session) == []
  expect tab.count(css(".grip, .cut button")) == 0
  read(tab, "deductible")
  expect tab.count(css(".grip, .cut button")) == 6
}
