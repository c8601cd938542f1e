import test_tabs { BrowserTab, css, open_tab, wait }
import ./helpers { drag_across, open_phone, read, read_in_window, scroll_to }

with test_tabs

test "the chart follows the scrolling, in both directions" {
  tab = open_tab("/")
  read(tab, "by_limit")
  expect tab.texts(css(".current h2")) == ["Now line them up by that limit"]
  expect tab.texts(css("figcaption")) == ["The same households, in the order that they'd walk away"]
  read(tab, "limits")
  expect tab.texts(css("figcaption")) == ["The most that each will pay for coverage"]
}

test "a passage takes over lower in the window when the chart is above the text" {
  set_time_limit(120s)
  tab = open_tab("/")

  // These are on either side of each size at which the layout changes.
  for (width, height, is_stacked) in [
    (897, 800, false), (896, 800, true), (700, 511, false), (700, 512, true), (640, 400, false),
    (639, 400, true),
  ] {
    tab.resize(width, height)
    expect (tab.bounding_box(css(".stage")).x == 0.0) == is_stacked
    eye_level = F64(height) * if is_stacked { 0.85 } else { 0.6 }
    for (below, step) in [(5.0, "bands"), (-5.0, "rival")] {
      scroll_to(tab, css("#step-rival > .passage"), eye_level + below)
      expect tab.count(css(".at-{step}")) == 1
    }
  }
}

test "the cover puts out the lights of the first 31 to leave, and leads to the town" {
  tab = open_tab("/")
  expect (tab.count(css(".cottage")), tab.count(css(".cottage.leaving"))) == (48, 6 + 9 + 16)
  tab.click("Meet the town ↓")
  wait(1s)
  expect tab.bounding_box(css(".stage")).y.abs() < 1.0
  expect tab.texts(css(".current h2")) == ["Forty-eight houses and a river"]
}

test "after a reload, the chart matches the passage that's in view" {
  tab = open_tab("/")
  read(tab, "rival")
  tab.reload()
  wait(1s)
  expect 0.0 < tab.bounding_box(css(".current h2")).y < 800.0
  expect tab.texts(css(".current h2")) == ["Then someone buys a better flood map"]
}

test "a reload keeps the bands that the reader drew" {
  tab = open_tab("/")
  read(tab, "bands")
  drag_across(tab, 12.0, 12.0)
  tab.reload()
  wait(1s)
  expect tab.texts(css("figcaption")) == ["Your book: 5 bands"]
}

// What the text says, and how its controls are set.
fn settings(tab: BrowserTab) -> List<Text> {
  tab.texts(css(".passage > *, .text [aria-pressed=true]:not(.plain), .comparison"))
    + ["The rival is in town", "Match the rival at renewal"].map(it => "{tab.is_checked(it)}")
}

test "whatever she has set with any control is still there after a reload" {
  set_time_limit(120s)
  tab = open_tab("/")
  fresh = settings(tab)
  for (slider, setting) in [
    ("Your premium", "600"),
    ("Try any price", "2990"),
    ("The rival's margin", "30"),
    (css("#step-bands [aria-label='Your margin']"), "0"),
    ("Discount", "60"),
    ("Band 2", "-20"),
  ] {
    tab.type(slider, setting)
  }

  for place in [0, 47] { tab.click(css("#guess-{place}")) }
  read(tab, "bands")
  drag_across(tab, 12.0, 12.0)
  tab.click(css("#step-bands button", text: "Halves"))
  tab.click(css("#step-deductible button", text: "$6,000"))
  tab.click("The rival is in town")
  tab.click("Year 3")
  tab.click("Match the rival at renewal")
  read(tab, "who_pays")
  tab.click(css("#step-who_pays button", text: "Rival"))

  before = settings(tab)
  tab.reload()
  wait(1s)
  expect settings(tab) == before
  expect tab.texts(css(".current h2")) == ["Who pays more, and who goes without"]
  tab.click(css("#step-bands button", text: "Your own"))
  expect tab.texts(css("figcaption")) == ["Your book: 5 bands"]

  // A new tab is the way to start afresh.
  expect before != fresh and settings(open_tab("/")) == fresh
}

// The rate review as it's saved, with this change for every band in every year.
fn saved_changes(percent: Int) -> Text {
  year = "[{List.filled(6, "{percent}").join(",")}]"
  `{"rates": {"changes": [` + List.filled(4, year).join(",") + `]}}`
}

test "saved settings that no control could make are ignored" {
  set_time_limit(120s)
  tab = open_tab("/")
  fresh = settings(tab)
  for (key, saved) in [
    ("one_price", `{"premium": 9000}`),
    ("one_price", `{"premium": 805}`),
    ("design", `{"bands": {"cuts": [30, 10]}}`),
    ("design", `{"bands": {"cuts": [48]}}`),
    ("design", `{"margin": 31}`),
    ("design", `{"deductible": "standard", "discount": 5}`),
    ("outcome", "nonsense"),
    ("rate_review", `{"year": 6}`),
    ("rate_review", `{"is_matching": "yes"}`),
    ("rate_review", `{"rates": {"changes": [[9, 9, 9, 9, 9, 9]]}}`),
    ("rate_review", saved_changes(31)),
    ("rate_review", saved_changes(-21)),
  ] {
    tab.store(:session, key, saved)
    tab.reload()
    expect settings(tab) == fresh
  }

  tab.store(:session, "rate_review", saved_changes(30))
  tab.reload()
  expect settings(tab) != fresh

  tab.store(:session, "rate_review", none)
  tab.store(:session, "design", `{"bands": {"cuts": [10, 30]}, "deductible": "steep"}`)
  tab.reload()
  expect settings(tab) != fresh
}

test "the controls still work when nothing can be saved" {
  tab = open_tab("/")
  tab.set_storage_full(true)
  tab.type("Your premium", "1400")
  tab.click(css("#guess-0"))
  expect tab.texts(css("#step-renewal-1 h2")) == ["36 households walk away"]
  expect tab.has_text(css(".score"), "You guessed 13 of 48 right.")
}

test "a button that jumps through the essay takes the keyboard with it" {
  tab = open_tab("/")
  read(tab, "verdict")
  tab.press_in("Try another premium", "enter")
  tab.press("tab")
  expect tab.is_focused("Your premium")
  expect tab.texts(css("figcaption")) == ["Your book on paper"]
}

test "on a phone, held either way, the chart is beside or above the text and nothing spills" {
  set_time_limit(120s)
  for (width, height) in [(360, 740), (844, 390)] {
    tab = open_tab("/")
    tab.resize(width, height)
    for step in ["renewal-3", "verdict", "deductible", "review"] {
      read_in_window(tab, step, height)
      expect not tab.bounding_box(css(".stage"))
        .overlaps(tab.bounding_box(css("#step-{step}.current h2")))
      expect tab.bounding_boxes(css(".price span")).all(label => label.x >= 0.0)
      expect not tab.overflows_horizontally(css("html"))
    }

    tab.close()
  }
}

test "a narrow phone doesn't cut off the text, or the cents of a renewal's profit" {
  tab = open_phone(320, 568)
  expect not tab.overflows_horizontally(css(".record"))
  expect not tab.overflows_horizontally(css("html"))
}

test "a small phone on its side has room for the chart" {
  tab = open_phone(640, 360)
  tab.type("Discount", "35")
  expect tab.texts(css("figcaption")) == ["Your book: 4 bands, 2 deductibles and a rival"]
  expect tab.bounding_box(css(".plot")).height > 100.0
}

test "on each touch screen, every passage keeps to its column and the plot can be read" {
  set_time_limit(120s)
  tab = open_phone(320, 568)
  for (width, height) in [(320, 568), (375, 553), (640, 360), (740, 360), (820, 1180), (900, 700)] {
    tab.resize(width, height)
    expect not tab.overflows_horizontally(css("html, .record, .controls, .segmented, .stage .sums"))
    column = tab.bounding_box(css(".text"))
    expect tab.bounding_boxes(css(".passage > :is(p, h2, .controls)"))
      .all(part => part.x + part.width <= column.x + column.width + 0.5)

    // The deductible's chart has the most around it, and so the least room.
    read_in_window(tab, "deductible", height)
    expect tab.count(css(".at-deductible")) == 1 and tab.bounding_box(css(".plot")).height >= 70.0
  }
}

test "a reader who presses things at random can't break it" {
  set_time_limit(120s)
  open_tab("/").run_random_steps(60)
}
