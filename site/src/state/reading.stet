// Which passage the reader has reached. The chart beside the text follows it.
import page
import ./one_price
import ./steadying

pub type Step =
  | claims
  | limits
  | by_limit
  | premium
  | guess
  | renewal(Int)
  | verdict
  | any_price
  | bands
  | rival
  | deductible
  | review
  | who_pays

pub var step = Step.claims

const before_renewals: List<Step> = [:claims, :limits, :by_limit, :premium, :guess]

const after_renewals: List<Step> = [
  :verdict, :any_price, :bands, :rival, :deductible, :review, :who_pays,
]

live steps = before_renewals + one_price.history.map(it => Step.renewal(it.number)) + after_renewals

pub fn Step.id(self) -> HtmlName {
  if self is :renewal(number) { "step-renewal-{number}" } else { "step-{@name}" }
}

pub fn Step.edits_bands(self) -> Bool { self is :bands | :rival | :deductible }

pub fn Step.has_bands(self) -> Bool { @edits_bands() or self == :review }

pub fn show(next: Step) { @step = next }

pub fn go_to(next: Step) {
  @step = next
  Window.focus(next.id())
  Window.scroll_to(next.id())
}

// The stylesheet puts the chart above the text in a window like this.
const stacked = "(max-width: 56rem) and (min-height: 32rem), (width < 40rem)"

task follow_scrolling {
  loop {
    await Window.wait_for(["scroll", "resize"])

    // The reader hasn't moved on if the page scrolled itself, so the chart stays.
    if steadying.take_own_scroll() { continue }
    share_of_window = if Window.matches_media(stacked) { 0.85 } else { 0.6 }
    eye_level = F64(Window.size().1) * share_of_window
    @step = @steps.last_where(it => top_of(it) is some(top) and top < eye_level) else :claims
  }
}

fn top_of(passage: Step) -> F64? { page.rect("#{passage.id()} > .passage")?.y }
