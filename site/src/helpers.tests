// Ways for the page tests to move through the essay and read the chart.
import test_tabs { BrowserTab, css, open_blank_tab, open_tab, wait }

// Scrolls until the target's top is this far down the window.
pub fn scroll_to(tab: BrowserTab, target: Str, top: F64, pause: Duration = 1s) {
  tab.scroll_by(css("html"), 0.0, tab.bounding_box(target).y - top)
  wait(pause)
}

fn passage(step: Str) -> Text { css("#step-{step} > .passage") }

// Puts a passage in the middle of a new tab's window, which is 800 pixels high.
pub fn read(tab: BrowserTab, step: Str) {
  top = (800.0 - tab.bounding_box(passage(step)).height) / 2.0
  scroll_to(tab, passage(step), top, pause: 100ms)
}

// Puts a passage just below the middle of a window of this height, where the chart may be above it.
pub fn read_in_window(tab: BrowserTab, step: Str, height: Int) {
  scroll_to(tab, passage(step), F64(height) * 0.55)
}

pub fn open_at(step: Str) -> BrowserTab {
  tab = open_tab("/")
  read(tab, step)
  tab
}

// A touch screen makes the text of the controls and tables larger.
pub fn open_phone(width: Int, height: Int) -> BrowserTab {
  tab = open_blank_tab()
  tab.add_touch_screen()
  tab.resize(width, height)
  tab.visit("/")
  tab
}

// The number in one of an element's inline styles, such as 25.0 for "height: 25%".
pub fn style_number(tab: BrowserTab, selector: Str, property: Str) -> F64 {
  style = tab.attribute(css(selector), "style") else panic("it has no style")
  for declaration in style.split(';') {
    (name, value) = declaration.cut(':')
    if name.trim() == property and value is some(text) {
      return text.trim().replace("%", "").to_float() else panic("that isn't a number")
    }
  }

  panic("it has no such style")
}

// Reads a height in the chart back as dollars, on an axis that runs to $3,500.
pub fn drawn_dollars(tab: BrowserTab, selector: Str, property: Str) -> Text {
  (style_number(tab, selector, property) * 35.0).to_fixed(2)
}

// Which of the 48 places in the line an element starts at.
pub fn drawn_place(tab: BrowserTab, selector: Str) -> Int {
  (style_number(tab, selector, "left") * 0.48).round().to_int() else panic("it's on the chart")
}

// The boundaries that the chart shows.
pub fn cuts(tab: BrowserTab) -> List<Int> {
  var drawn = List<Int>()
  for i in 1..=tab.count(css(".cut")) {
    drawn.push(drawn_place(tab, ".cut:nth-child({i} of .cut)"))
  }

  drawn
}

// What pointing at the house in this place shows.
pub fn tip_in_place(tab: BrowserTab, place: Int) -> Text? {
  tab.attribute(css(".lot[style*='--place: {place};']"), "data-tip")
}

pub fn column(house: Int) -> Text { ".column[data-house='{house}']" }

// Premiums, expected claims and expected profit, as they're shown above the chart.
pub fn sums(tab: BrowserTab) -> List<Text> { tab.texts(css(".stage .sums dd")) }

// The pixels in the plot of a point that's this many households across and dollars up.
pub fn plot_point(tab: BrowserTab, across: F64, dollars: F64) -> (F64, F64) {
  plot = tab.bounding_box(css(".plot"))
  (plot.width * across / 48.0, plot.height * (1.0 - dollars / 3500.0))
}

pub fn point_in_plot(tab: BrowserTab, across: F64, dollars: F64) {
  (x, y) = plot_point(tab, across, dollars)
  tab.point_at(css(".plot"), x, y)
}

// The numbers of the houses under the chart that match a selector, such as ".on-insured" for a
// street or ".left" for a mark.
pub fn houses(tab: BrowserTab, selector: Str) -> List<Int> {
  List.filled_by(tab.count(css(".lot{selector}")), i => {
    number = tab.attribute(css(":nth-child({i + 1} of .lot{selector})"), "data-house")
    number?.to_int() else panic("a house has a number")
  })
}

pub fn drag_across(tab: BrowserTab, from: F64, to: F64) {
  point_in_plot(tab, from, 2000.0)
  tab.pointer_down()
  point_in_plot(tab, to, 2000.0)
  tab.pointer_up()
}

// Picks a year of the rate review, and sets its bands' changes from the hill down.
pub fn set_changes(tab: BrowserTab, year: Int, changes: [Int]) {
  tab.click("Year {year}")
  for i, change in changes { tab.type("Band {i + 1}", "{change}") }
}

pub fn set_all(tab: BrowserTab, year: Int, change: Int) {
  tab.click("Year {year}")
  tab.type("All bands", "{change}")
}

// Presses one of chapter 6's buttons for bands, and comes back to the rate review.
pub fn pick_bands(tab: BrowserTab, preset: Str) {
  tab.click(css("#step-deductible button", text: preset))
  read(tab, "review")
}

// The lines from the picked year's plan to its outcome.
pub fn waterfall(tab: BrowserTab) -> List<Text> { tab.texts(css(".waterfall li")) }

// A column of the five-year table.
pub fn figures(tab: BrowserTab, heading: Str) -> List<Text> {
  at = tab.texts(css(".five-years thead th")).find(heading) else panic("there's no such column")
  tab.texts(css(".five-years tbody tr > :nth-child({at + 1})"))
}

// Whether the rate review's challenge is ticked.
pub fn is_met(tab: BrowserTab) -> Bool { tab.count(css("#step-review .met")) == 1 }

// Goes to another tab and comes back. A real browser tells the focused element that it has lost the
// focus and regained it, which `hide` and `show` leave out.
pub fn leave_and_return(tab: BrowserTab) {
  tab.fire_event(css(":focus"), "focusout")
  tab.hide()
  wait(1s)
  tab.show()
  tab.fire_event(css(":focus"), "focusin")
  wait(1s)
}

// The point of the window that's this share of the way across and down the target, and then this
// many pixels right and down.
pub fn point_on(
  tab: BrowserTab,
  target: Str,
  share: (F64, F64) = (0.5, 0.5),
  pixels: (F64, F64) = (0.0, 0.0),
) -> (F64, F64) {
  box = tab.bounding_box(target)
  (box.x + box.width * share.0 + pixels.0, box.y + box.height * share.1 + pixels.1)
}

// Puts a finger on a point of the window. Naming a part of the chart instead would have the test's
// browser scroll to it first, which changes the passage.
pub fn touch(tab: BrowserTab, x: F64, y: F64, finger: Int = 1) {
  tab.finger_down(css("html"), x, y - tab.bounding_box(css("html")).y, finger: finger)
}

pub fn tap_at(tab: BrowserTab, point: (F64, F64), pause: Duration = 500ms) {
  touch(tab, point.0, point.1)
  tab.finger_up()
  wait(pause)
}

pub const sliders: List<(Text, Text)> = [
  ("premium", "Your premium"),
  ("any_price", "Try any price"),
  ("bands", "Your margin"),
  ("bands", "Boundary 1"),
  ("rival", "The rival's margin"),
  ("rival", "Your margin"),
  ("deductible", "Discount"),
  ("review", "All bands"),
  ("review", "Band 2"),
]

// Scrolls a slider into the space under a phone's chart, and gives its target and its width.
pub fn reach_slider(tab: BrowserTab, step: Str, label: Str) -> (Text, F64) {
  slider = css("#step-{step} [aria-label=\"{label}\"]")
  scroll_to(tab, slider, 700.0)
  (slider, tab.bounding_box(slider).width)
}

pub fn saved(tab: BrowserTab) -> List<Text?> {
  tab.stored_keys(:session).map(key => tab.stored(:session, key))
}

pub fn load_bands(tab: BrowserTab, cuts: [Int], margin: Int) {
  list = cuts.map(cut => "{cut}").join(",")
  tab.store(:session, "design", `{"bands": {"cuts": [` + list + `]}, "margin": ` + "{margin}" + `}`)
  tab.reload()
}
