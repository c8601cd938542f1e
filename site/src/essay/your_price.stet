// The second chapter, in which the reader picks a premium.
import ../controls/slider { Slider }
import ../rules/money { dollars }
import ../rules/renewals
import ../rules/town
import ../state/one_price
import ./passage { Passage }

const average_claims = renewals.break_even_for_all(town.households) else panic("the town is empty")

pub view PickPremium() {
  <Passage step={:premium} chapter="2 · Your price" title="Name one price for everyone">
    <p>
      "Until now, a town scheme has covered every house for a levy of {dollars(town.old_premium)}. "
      "You're taking it over, and for the first time people are free to say no."
    </p>
    <p>
      "No insurer gets to see the dots, so we've taken them away. You do know that the average "
      "household claims {dollars(average_claims)}. Above that, the "
      <b class="key-gain">"gain"</b> " on the hill pays for the " <b class="key-loss">"loss"</b>
      " by the river, at least on paper."
    </p>
    <div class="controls">
      <Slider
        label="Your premium"
        shown={dollars(one_price.premium)}
        setting={one_price.premium.to_int(:down)}
        low={one_price.lowest}
        high={one_price.highest}
        notch={one_price.notch}
        on.slide={one_price.pick(value)}
      />
    </div>
    <p class="hint">"Or drag the line in the chart."</p>
  </Passage>
}
