// Picks the market that both the bill and the ledger show.
import ../state/outcomes { Outcome }

pub view OutcomePicker() {
  <div class="segmented markets" role="group" aria-label="Market">
    for outcome in Outcome.all {
      <button aria-pressed={outcomes.selected == outcome} on.click={outcomes.select(outcome)}>
        {outcome.label}
      </button>
    }
  </div>
}
