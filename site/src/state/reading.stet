// Which passage the reader has reached. The chart beside the text follows it.
import browser
import page
import ./one_price

pub type Step =
  | claims
  | limits
  | by_limit
  | premium
  | guess
  | renewal(Int)
  | verdict
  | any_price
  | bands
  | rival
  | deductible
  | review
  | who_pays

pub var step = Step.claims

const before_renewals: List<Step> = [:claims, :limits, :by_limit, :premium, :guess]

const after_renewals: List<Step> = [
  :verdict, :any_price, :bands, :rival, :deductible, :review, :who_pays,
]

live steps = before_renewals + one_price.history.map(it => Step.renewal(it.number)) + after_renewals

pub fn Step.id(self) -> HtmlName {
  if self is :renewal(number) { "step-renewal-{number}" } else { "step-{@name}" }
}

pub fn Step.edits_bands(self) -> Bool { self is :bands | :rival | :deductible }

pub fn Step.has_bands(self) -> Bool { @edits_bands() or self == :review }

pub fn show(next: Step) { @step = next }

pub fn go_to(next: Step) {
  @step = next
  Window.focus(next.id())
  Window.scroll_to(next.id())
}

// The stylesheet puts the chart above the text in a window like this.
const stacked = "(max-width: 56rem) and (min-height: 32rem), (width < 40rem)"

task follow_scrolling {
  loop {
    await Window.wait_for(["scroll", "resize"])
    share_of_window = if Window.matches_media(stacked) { 0.85 } else { 0.6 }
    eye_level = F64(Window.size().1) * share_of_window
    @step = @steps.last_where(it => top_of(it) is some(top) and top < eye_level) else :claims
  }
}

fn top_of(passage: Step) -> F64? { page.rect("#{passage.id()} > .passage")?.y }

// A browser takes the focus from the active element when the reader leaves the page, and gives it
// back when she returns. She hasn't gone to that element, so the passages and the tooltips hear of
// neither.
task ignore_leaving_and_returning {
  window.on_focusout(event => lose_focus(event), capture: true)
  window.on_focusin(event => gain_focus(event), capture: true)
}

var is_away = false

fn lose_focus(event: Event) {
  @is_away = event.target_element == document.active_element
  if @is_away { event.stop_immediate_propagation() }
}

fn gain_focus(event: Event) {
  if @is_away { event.stop_immediate_propagation() }
  @is_away = false
}
