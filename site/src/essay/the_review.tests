// Chapter 7's chart and controls. The figures are requirements, unless a comment works one out.
// README.md has the rules that they follow from, under "The rate review".
import test_tabs { BrowserTab, css, wait }
import ../helpers {
  column, cuts, drag_across, drawn_dollars, houses, open_at, open_phone, pick_bands, read, set_all,
  set_changes, sums,
}

with test_tabs

fn prices(tab: BrowserTab) -> List<Text> { tab.texts(css(".price")) }

test "the chart starts at year 2, and marks who has just left" {
  tab = open_at("review")
  expect tab.texts(css("figcaption")) == ["Your book in year 2"]
  expect prices(tab) == ["$381", "$816", "$1,588", "$2,551"]
  expect sums(tab)[2] == "−$261.70"
  expect (houses(tab, ".left"), houses(tab, ".joined")) == ([12, 13, 14, 39, 46], [])
  expect houses(tab, ".on-higher_deductible") == [41, 47]

  // No. 47 pays 70% of $2,551, and is expected to claim 21.04% of $8,000.
  expect drawn_dollars(
    tab,
    ".higher-deductible-price:nth-child(4 of .higher-deductible-price)",
    "bottom",
  ) == "1785.70"
  expect tab.attribute(css(column(47)), "data-tip")
    == "No. 47, Weir. Expected claims $2,419.60. Will pay up to $2,664.60, or $1,901.25 with the "
      + "higher deductible. Offered your $2,551, your discounted $1,785.70 and the rival's $2,782.54. "
      + "Pays you $1,785.70 with the higher deductible, which cuts those claims to $1,683.20. "
      + "Has just switched policies."
  expect (tab.attribute(css(column(39)), "data-tip") else "").ends_with(
    "Uninsured. Has just left you."
  )
}

test "year 1 is chapter 6's market, with nobody marked" {
  tab = open_at("review")
  expect tab.texts(css(".legend :is(.key-left, .key-joined)")) == ["Left", "Joined"]
  tab.click("Year 1")
  expect prices(tab) == ["$362", "$777", "$1,512", "$2,429"]
  expect sums(tab) == ["$21,067.10", "$21,786.15", "−$719.05"]
  expect tab.count(css(".lot.left, .lot.joined, .key-left, .key-joined")) == 0
}

test "a press or a drag on the plot draws no boundary, and there's no cross or grip" {
  tab = open_at("review")
  for (from, to) in [(12.0, 12.0), (24.0, 30.0)] { drag_across(tab, from, to) }
  expect cuts(tab) == [24, 36, 42] and tab.stored_keys(:session) == []
  expect tab.count(css(".grip, .cut button")) == 0
  read(tab, "deductible")
  expect tab.count(css(".grip, .cut button")) == 6
}

// What's beside each slider, starting with the one for all the bands.
fn settings(tab: BrowserTab) -> List<Text> { tab.texts(css(".rates .slider b")) }

test "each band has its own change, which alters no earlier year or chapter" {
  tab = open_at("review")
  expect settings(tab) == ["+5%", "+5% · $381", "+5% · $816", "+5% · $1,588", "+5% · $2,551"]
  for slider in ["All bands", "Band 4"] {
    expect ["min", "max", "step"].map(name => tab.attribute(slider, name) else "")
      == ["-20", "30", "1"]
  }

  earlier = css(".step:has(~ #step-review)")
  before = tab.texts(earlier)
  set_changes(tab, 2, [-10, 15, 0, 0])
  set_all(tab, 3, 30)
  tab.click("Year 2")
  expect settings(tab) == ["Mixed", "−10% · $326", "+15% · $894", "0% · $1,512", "0% · $2,429"]
  expect prices(tab) == ["$326", "$894", "$1,512", "$2,429"] and sums(tab)[2] == "−$638.45"
  expect (houses(tab, ".left"), houses(tab, ".joined")) == ([31, 32], [7, 8, 9, 10, 11])
  expect (tab.attribute(css(column(7)), "data-tip") else "").ends_with("$326. Has just joined you.")

  tab.click("Year 1")
  expect settings(tab) == [] and sums(tab)[2] == "−$719.05"
  read(tab, "deductible")
  expect sums(tab)[2] == "−$719.05" and tab.texts(earlier) == before
}

test "a price stops at $3,500, the page says so, and a later cut starts from there" {
  tab = open_at("review")
  for (year, price) in [(2, "$3,158"), (3, "$3,500"), (4, "$3,500"), (5, "$3,500")] {
    set_all(tab, year, 30)
    expect prices(tab)[3] == price and tab.count(css(".stopped")) == [0, 1, 1, 2][year - 2]
  }

  expect tab.texts(css(".stopped")) == [
    "Band 3 has stopped at $3,500, the highest price.",
    "Band 4 has stopped at $3,500, the highest price.",
  ]

  set_all(tab, 5, -20)
  expect prices(tab)[3] == "$2,800" and tab.count(css(".stopped")) == 0
}

test "a band that's gone keeps its change, until the button restores them all" {
  set_time_limit(120s)
  tab = open_at("review")
  set_changes(tab, 2, [1, 2, 3, 4])
  set_all(tab, 5, -20)
  pick_bands(tab, "Halves")
  set_all(tab, 2, 9)
  tab.reload()
  wait(1s)
  pick_bands(tab, "Sixths")
  expect settings(tab)[1..].map(it => it.cut(' ').0) == ["+9%", "+9%", "+3%", "+4%", "+5%", "+5%"]

  pick_bands(tab, "One band")
  tab.click("Reset every year to +5%")
  pick_bands(tab, "Sixths")
  for year in 2..=5 {
    tab.click("Year {year}")
    expect settings(tab).map(it => it.cut(' ').0) == List.filled(7, "+5%")
  }
}

test "the keys alone work every control, and the chart stays with them" {
  set_time_limit(120s)
  (width, height) = each((1280, 800), (320, 568), (640, 360))
  tab = open_phone(width, height)
  tab.press_in(css("#step-deductible summary"), "tab")
  for (keys, expected) in [
    ("tab tab enter", "$401 $857 $1,668 $2,679"),
    ("tab tab tab home", "$305 $653 $1,271 $2,041"),
    ("tab tab tab tab end left", "$305 $653 $1,271 $3,291"),
    ("tab space", "$401 $857 $1,668 $2,679"),
    ("tab space", "$401 $857 $1,668 $2,679"),
  ] {
    for key in keys.words() { tab.press(key) }
    wait(1s)
    expect prices(tab).join(" ") == expected

    // The control that she's using isn't hidden under the chart.
    expect not tab.bounding_box(css(":focus")).overlaps(tab.bounding_box(css(".stage")))
  }

  expect tab.is_checked("Match the rival at renewal") and sums(tab)[2] == "$656.43"
}

test "while a year's changes differ, the slider for all bands rests at their average" {
  tab = open_at("review")
  set_changes(tab, 2, [-10, 15, 0, 0])
  expect settings(tab)[0] == "Mixed" and tab.value("All bands") == "1"
}

test "the reset button leaves the picked year alone" {
  tab = open_at("review")
  set_changes(tab, 4, [-10])
  tab.click("Reset every year to +5%")
  expect tab.texts(css("figcaption")) == ["Your book in year 4"]
  expect prices(tab) == ["$422", "$900", "$1,752", "$2,813"]
}
