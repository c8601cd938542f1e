// The sixth chapter, in which the reader offers a second, cheaper policy.
import ../controls/band_controls { BandPresets, BoundarySliders }
import ../controls/slider { Slider }
import ../rules/book { Book }
import ../rules/choice { Choice }
import ../rules/household { Deductible }
import ../rules/money { Usd, dollars }
import ../state/design
import ./challenge { Challenge }
import ./passage { Passage }

pub view TheDeductible() {
  live before = design.before_deductible.choices()
  live after = design.with_deductible.choices()
  live profit = Book.of(@after, :you).profit

  <Passage step={:deductible} chapter="6 · The deductible" title="Let them sort themselves">
    <p>
      "Offer a second policy, with a higher deductible and a "
      <b class="key-higher-deductible">"discount"</b>
      ". The less often you flood, the less a deductible costs you, so the choice reveals the risk. "
      "That's plainest with one band and no rival."
    </p>
    <div class="controls">
      <DeductibleChoice/>
      <div class="on-higher_deductible">
        <Slider
          label="Discount"
          shown="{design.higher_deductible.discount}%"
          setting={design.higher_deductible.discount}
          low={0}
          high={design.highest_discount}
          on.slide={design.set_discount(value)}
        />
      </div>
      <BandPresets/>
      <label>
        <input
          type="checkbox"
          role="switch"
          checked={design.keeps_rival}
          on.change={design.set_keeps_rival(checked)}
        />
        "The rival is in town"
      </label>
      <BoundarySliders step={:deductible}/>
    </div>
    <p class="uptake">
      "{uptake(@before, @after)} "
      <strong>{effect(@profit - Book.of(@before, :you).profit)}</strong>
    </p>
    <Challenge is_met={@after.all(choice => choice.policy is not none) and @profit > 0}>
      "leave nobody uninsured, and make a profit."
    </Challenge>
  </Passage>
}

view DeductibleChoice() {
  <div class="choice">
    <span>"Deductible"</span>
    <div class="segmented" role="group" aria-label="Higher deductible">
      for deductible in Deductible.all if deductible != :standard {
        <button
          aria-pressed={design.higher_deductible.deductible == deductible}
          on.click={design.set_deductible(deductible)}
        >
          {dollars(Usd(deductible.amount))}
        </button>
      }
    </div>
  </div>
}

fn uptake(before: [Choice], after: [Choice]) -> Text {
  takers = after.filter(choice => choice.policy?.kind() == :higher_deductible)
  if takers.is_empty() { return "Nobody takes it at this discount." }

  newcomers = takers.count(choice => before[choice.household.place()].policy is none)
  including = if newcomers == 0 { "" } else { ", including {newcomers} who had no insurance" }
  "{takers.size.with_noun("household takes", "households take")} it{including}.{priced_out(takers)}"
}

fn priced_out(takers: [Choice]) -> Text {
  count = takers.count(is_priced_out)
  if count == 0 { return "" }
  who = if takers.size == 1 { "That household" } else { "{count} of the {takers.size}" }
  " {who} can't afford the standard policy."
}

fn is_priced_out(choice: Choice) -> Bool {
  budget = choice.household.budget else return false
  choice.offers.any(it => it.kind() == :standard and budget < it.premium)
}

fn effect(change: Usd) -> Text {
  if change == 0 { return "Your profit doesn't change." }
  "You're {dollars(change.abs())} {if change > 0 { "better" } else { "worse" }} off."
}
