// The expected profit at every single price, as a curve with a slider under it.
import ../controls/slider { Slider }
import ../rules/money { Usd, dollars }
import ../rules/renewals
import ../rules/town
import ../state/one_price
import ./passage { Passage }

// The prices along the curve, and the profits at its top and bottom, all in dollars.
const lowest = one_price.lowest
const highest = one_price.highest_trial
const notch = 10
const top = 2_000.0
const bottom = -10_000.0

const curve = curve_points()

pub view AnyPrice() {
  <Passage step={:any_price} title="Was there a right price?">
    <p>
      "Here is every price that you could have named. Wherever the curve falls, "
      <strong>"charging more loses more"</strong>
      ", because those who leave were worth more than the rise brings in. No price makes money "
      "on more than six households."
    </p>
    <div class="controls">
      <Curve premium={one_price.trial_premium}/>
      <Slider
        label="Try any price"
        shown={dollars(one_price.trial_premium)}
        setting={one_price.trial_premium.to_int(:down)}
        low={lowest}
        high={highest}
        notch={notch}
        on.slide={one_price.try_premium(value)}
      />
    </div>
  </Passage>
}

view Curve(premium: Usd) {
  <div
    class="curve"
    role="img"
    aria-label="Expected profit at each price. It's a loss until about $2,200."
  >
    <svg viewBox="0 0 100 100" preserveAspectRatio="none">
      <clipPath id="above-zero"><rect width="100" height={down(0)}/></clipPath>
      <polygon class="losing" points="0,{down(0)} {curve} 100,{down(0)}"/>
      <polygon
        class="gaining"
        points="0,{down(0)} {curve} 100,{down(0)}"
        clip-path="url(#above-zero)"
      />
      <polyline points={curve}/>
    </svg>
    for level in [0, -4_000, -8_000] {
      <span class="level" style.top="{down(Usd(level))}%">
        if level == 0 { "Break even" } else { {dollars(Usd(level))} }
      </span>
    }
    for price in [1_000, 2_000] {
      <span class="tick" style.left="{across(Usd(price))}%">{dollars(Usd(price))}</span>
    }
    <i class="marker" style.left="{across(premium)}%" style.top="{down(profit_at(premium))}%"></i>
  </div>
}

fn curve_points() -> Text {
  var points = List<Text>()
  for price in lowest..=highest by notch {
    points.push("{across(Usd(price)).to_fixed(2)},{down(profit_at(Usd(price))).to_fixed(2)}")
  }

  points.join(" ")
}

fn profit_at(premium: Usd) -> Usd { renewals.book_at(town.households, premium).profit }

fn across(premium: Usd) -> F64 { (F64(premium) - F64(lowest)) * 100.0 / F64(highest - lowest) }

fn down(profit: Usd) -> F64 { (top - F64(profit)) * 100.0 / (top - bottom) }
