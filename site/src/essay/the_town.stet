// The first chapter, which introduces the households.
import ../rules/household { Deductible, flood_damage }
import ../rules/money { Usd, dollars }
import ../rules/town
import ./passage { Passage }

const safest = town.households[0]
const riskiest = town.households[town.size - 1]

pub view TheTown() {
  <Passage step={:claims} chapter="1 · The town" title="Forty-eight houses and a river">
    <p>
      "Alder Bank is an invented town on a hill. A flood does {dollars(Usd(flood_damage))} of damage "
      "to any house in it, and a policy pays all but a {dollars(Usd(Deductible.standard.amount))} "
      "deductible. What differs is the chance of one."
    </p>
    <p>
      "Multiply that chance by the payout, and you have a household's "
      <b class="key-claims">"expected claims"</b>
      ": what it costs to insure in an average year. That's {dollars(safest.expected_claims())} "
      "for the {safest.name}s, at the top of the hill, and {dollars(riskiest.expected_claims())} "
      "for the {riskiest.name} family, at the water's edge."
    </p>
    <p class="hint">
      "Point at a bar or tap a house to see who lives there, or tab to the houses and use the "
      "arrow keys."
    </p>
  </Passage>
  <Passage step={:limits} title="Everyone has a limit">
    <p>
      "People know roughly how wet their own cellar gets. Each household adds something for peace "
      "of mind, and arrives at " <b class="key-limit">"the most it will pay"</b> "."
    </p>
    <p>
      "Nearly every dot is above its bar, so there's a price that would suit both the household "
      "and an insurer. The exceptions are three families near the river, who run out of money first."
    </p>
  </Passage>
  <Passage step={:by_limit} title="Now line them up by that limit">
    <p>
      "They shuffle, but not far. The short bars are still on the left, and the tall ones on the right."
    </p>
    <p>
      "That's the whole problem in one picture. "
      <strong>"The keenest customers are the ones who cost the most."</strong>
    </p>
  </Passage>
}
