// The seventh chapter, in which the reader changes her rates over five years.
import ../controls/slider { Slider }
import ../rules/bridge { Bridge }
import ../rules/money { dollars }
import ../rules/rates { first_change, highest_change, highest_price, lowest_change }
import ../rules/review { Year }
import ../rules/town
import ../state/rate_review
import ./challenge { Challenge }
import ./five_years { FiveYears }
import ./passage { Passage }
import ./plan_and_outcome { PlanAndOutcome }

pub view TheReview() {
  live year = rate_review.picked
  live last_book = rate_review.last.book

  <Passage step={:review} chapter="7 · The rate review" title="Put 5% on every band">
    <p>
      "“Then we're back in profit,” says the plan. Try it for five years. Any rival's prices stay "
      "put, and every household chooses afresh each year."
    </p>
    <div class="controls rates" data-take-back-if-interrupted="">
      <YearPicker/>
      if @year.number == 1 {
        <p class="hint">
          "Year 1 is chapter 6's market, as you set it. It has no rate changes, and no plan."
        </p>
      } else {
        <RateSliders year={@year}/>
      }
      <button class="small" on.click={rate_review.restore_changes()}>
        "Reset every year to {signed(first_change)}"
      </button>
      <label>
        <input
          type="checkbox"
          role="switch"
          checked={rate_review.is_matching}
          on.change={rate_review.set_matching(checked)}
        />
        "Match the rival at renewal"
      </label>
    </div>
    if @year.bridge is some(bridge) {
      if rate_review.is_matching {
        <p class="matches">"{matches(@year)}{lost_anyway(@year, bridge)}"</p>
      }
      <PlanAndOutcome
        bridge={bridge}
        before={rate_review.years[@year.number - 2].book}
        after={@year.book}
      />
    }
    <FiveYears years={rate_review.years}/>
    <Challenge is_met={@last_book.policies >= town.size / 2 and @last_book.profit > 0}>
      "keep half the town in year 5, and make a profit that year."
    </Challenge>
  </Passage>
}

view YearPicker() {
  <div class="choice">
    <span>"Year"</span>
    <div class="segmented" role="group" aria-label="Year">
      for year in rate_review.years {
        <button
          aria-label="Year {year.number}"
          aria-pressed={rate_review.picked.number == year.number}
          on.click={rate_review.pick(year.number)}
        >
          {year.number}
        </button>
      }
    </div>
  </div>
}

view RateSliders(year: Year) {
  live changes = rate_review.changes(year.number)
  live average = @changes.sum(it => Int(it)) / @changes.size

  <Slider
    label="All bands"
    shown={if @changes.all(it => it == @average) { signed(@average) } else { "Mixed" }}
    setting={@average}
    low={lowest_change}
    high={highest_change}
    on.slide={rate_review.set_present_bands(year.number, value)}
  />
  for band, price in year.prices key band {
    <Slider
      label="Band {band + 1}"
      shown="{signed(@changes[band])} · {dollars(price)}"
      setting={@changes[band]}
      low={lowest_change}
      high={highest_change}
      on.slide={rate_review.set_change(year.number, band, value)}
    />
    if price == highest_price {
      <p class="hint stopped" role="status">
        "Band {band + 1} has stopped at {dollars(price)}, the highest price."
      </p>
    }
  }
}

fn matches(year: Year) -> Text {
  count = year.choices.count(it => it.is_matched())
  if count == 0 { return "You matched nobody in year {year.number}." }
  "You matched the rival for {count.with_noun("household", "households")} in year {year.number}."
}

// While you're matching, only a customer on the higher deductible can leave for the rival.
fn lost_anyway(year: Year, bridge: Bridge) -> Text {
  count =
    year.choices.count(it => it.is_with(:rival) and bridge.moves[it.household.place()] == :left)
  if count == 0 { return "" }
  " The rival still took {count} from your higher deductible, since its price buys more cover."
}

fn signed(percent: Int) -> Text {
  if percent > 0 { "+{percent}%" } else if percent < 0 { "−{-percent}%" } else { "0%" }
}
