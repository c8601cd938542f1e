// Which passage the reader has reached. The chart beside the text follows it.
import browser
import page
import ./one_price
import ./steadying

pub type Step =
  | claims
  | limits
  | by_limit
  | premium
  | guess
  | renewal(Int)
  | verdict
  | any_price
  | bands
  | rival
  | deductible
  | review
  | who_pays

pub var step = Step.claims

const before_renewals: List<Step> = [:claims, :limits, :by_limit, :premium, :guess]

const after_renewals: List<Step> = [
  :verdict, :any_price, :bands, :rival, :deductible, :review, :who_pays,
]

live steps = before_renewals + one_price.history.map(it => Step.renewal(it.number)) + after_renewals

pub fn Step.id(self) -> HtmlName {
  if self is :renewal(number) { "step-renewal-{number}" } else { "step-{@name}" }
}

pub fn Step.edits_bands(self) -> Bool { self is :bands | :rival | :deductible }

pub fn Step.has_bands(self) -> Bool { @edits_bands() or self == :review }

pub fn show(next: Step) { @step = next }

pub fn go_to(next: Step) {
  @step = next
  Window.focus(next.id())
  Window.scroll_to(next.id())
}

task follow_scrolling {
  loop {
    await Window.wait_for(["scroll", "resize"])

    // The reader hasn't moved on if the page scrolled itself, so the chart stays.
    if steadying.take_own_scroll() { continue }
    eye_level = F64(Window.size().1) * eye_level_share()
    @step = @steps.last_where(it => top_of(it) is some(top) and top < eye_level) else :claims
  }
}

// Only the styles know whether the chart is above the text, which puts the reader's eye lower.
fn eye_level_share() -> F64 {
  window.get_computed_style(document.document_element).get_property_value("--eye-level").to_float()
    else panic("essay.css sets the eye level")
}

fn top_of(passage: Step) -> F64? { page.rect("#{passage.id()} > .passage")?.y }
