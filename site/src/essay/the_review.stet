// The seventh chapter, in which the reader changes her rates over five years.
import ../state/rate_review
import ./passage { Passage }

pub view TheReview() {
  <Passage step={:review} chapter="7 · The rate review" title="Put 5% on every band">
    <p>
      "“Then we're back in profit,” says the plan. Try it for five years. The rival's prices stay "
      "put, and every household chooses afresh each year."
    </p>
    <div class="controls">
      <YearPicker/>
    </div>
  </Passage>
}

view YearPicker() {
  <div class="choice">
    <span>"Year"</span>
    <div class="segmented" role="group" aria-label="Year">
      for year in rate_review.years {
        <button
          aria-label="Year {year.number}"
          aria-pressed={rate_review.picked.number == year.number}
          on.click={rate_review.pick(year.number)}
        >
          {year.number}
        </button>
      }
    </div>
  </div>
}
