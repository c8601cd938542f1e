// The title, over a picture of the town at dusk. Its lights go out in the order that the
// households really leave, in the first renewals from the old premium.
import ../rules/household { Household }
import ../rules/renewals
import ../rules/town
import ../state/reading

const opening_renewals =
  renewals.play_out(town.households, town.old_premium)[..3].map(it => it.leavers)

// The picture is this wide and high, and the houses stand on three terraces.
const width = 1200
const height = 360
const terraces = 3

pub view Cover() {
  <header class="cover">
    <div class="titles">
      <p class="chapter">"An essay that you can price"</p>
      <h1>"When Good Risks Leave"</h1>
      <p class="standfirst">
        "Set one insurance price for a mixed crowd, and watch who walks away. Then let in a rival "
        "who can tell them apart."
      </p>
      <button on.click={reading.go_to(:claims)}>"Meet the town ↓"</button>
    </div>
    <svg
      viewBox="0 0 {width} {height}"
      role="img"
      aria-label="A town on a hill above a river, where the highest lights go out first"
    >
      for terrace in 0..terraces {
        <polygon class="terrace-{terrace}" points={outline(terrace)}/>
        for place, household in town.households if place % terraces == terrace {
          <Cottage household={household} terrace={terrace}/>
        }
      }
      <path class="river" d="M1200 290H1060Q1020 296 1040 312T1000 338Q930 348 840 360H1200z"/>
      <path class="ripples" d="M1080 302h70M1100 318h40m18 0h26M1062 334h64M990 350h46m40 0h84"/>
    </svg>
  </header>
}

view Cottage(household: Household, terrace: Int) {
  live x = 40.0 + F64(household.id) * 19.5 + F64(household.id * 7 % 5) * 3.0
  live leaves_at = opening_renewals.find_where(leavers => leavers.has(household))

  <g
    class="cottage"
    class.leaving={@leaves_at is not none}
    style.--wait="{1200 + (@leaves_at else 0) * 1400 + household.id * 37 % 10 * 90}ms"
    transform="translate({@x} {ground(@x, terrace) + 5.0}) scale({0.8 + F64(terrace) * 0.11})"
  >
    <path d="M-14 2v-25l14 -13l6 5.6v-4.6h4v8.3l4 3.7v25z"/>
    <rect x="-5" y="-20" width="10" height="10" rx="1"/>
  </g>
}

// How far down the picture a terrace is. All three fall to the same riverbank.
fn ground(x: F64, terrace: Int) -> F64 {
  hilltop = 70.0 + F64(terrace) * 72.0
  bank = 284.0 + F64(terrace) * 24.0
  along = min(x / 1080.0, 1.0)
  hilltop + (bank - hilltop) * along * along * (3.0 - 2.0 * along)
}

fn outline(terrace: Int) -> Text {
  var points = "{width},{height} 0,{height}"
  for x in 0..=width by 20 { points.add(" {x},{ground(F64(x), terrace).to_fixed(1)}") }
  points
}
