// Which passage the reader has reached. The chart beside the text follows it.
import browser
import page
import ./one_price

pub type Step =
  | claims
  | limits
  | by_limit
  | premium
  | guess
  | renewal(Int)
  | verdict
  | any_price
  | bands
  | rival
  | deductible
  | review
  | who_pays

pub var step = Step.claims

const before_renewals: List<Step> = [:claims, :limits, :by_limit, :premium, :guess]

const after_renewals: List<Step> = [
  :verdict, :any_price, :bands, :rival, :deductible, :review, :who_pays,
]

live steps = before_renewals + one_price.history.map(it => Step.renewal(it.number)) + after_renewals

pub fn Step.id(self) -> HtmlName {
  if self is :renewal(number) { "step-renewal-{number}" } else { "step-{@name}" }
}

pub fn Step.edits_bands(self) -> Bool { self is :bands | :rival | :deductible }

pub fn Step.has_bands(self) -> Bool { @edits_bands() or self == :review }

pub fn show(next: Step) { @step = next }

pub fn go_to(next: Step) {
  @step = next
  Window.focus(next.id())
  Window.scroll_to(next.id())
}

// Where the page has just scrolled itself to. The reader hasn't moved on, so the chart stays.
var steadied_at: F64? = none

// Scrolls as far as the next change moves this element, so that it stays under the reader's finger.
pub action keep_still(selector: Text) {
  restart if running

  (top, scrolled) = (top_on_screen(selector), window.scroll_y)
  await next_draw()
  window.scroll_by(top: top_on_screen(selector) - top)
  if window.scroll_y != scrolled { @steadied_at = window.scroll_y }
}

// The page scrolls by whole pixels, and the fractions would add up from one press to the next.
fn top_on_screen(selector: Str) -> F64 { (page.rect(selector) else panic("it's drawn")).y.round() }

// The stylesheet puts the chart above the text in a window like this.
const stacked = "(max-width: 56rem) and (min-height: 32rem), (width < 40rem)"

task follow_scrolling {
  loop {
    await Window.wait_for(["scroll", "resize"])
    if @steadied_at.take() == window.scroll_y { continue }
    share_of_window = if Window.matches_media(stacked) { 0.85 } else { 0.6 }
    eye_level = F64(Window.size().1) * share_of_window
    @step = @steps.last_where(it => top_of(it) is some(top) and top < eye_level) else :claims
  }
}

fn top_of(passage: Step) -> F64? { page.rect("#{passage.id()} > .passage")?.y }
