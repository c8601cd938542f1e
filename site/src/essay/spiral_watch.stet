// Shows the spiral test being applied at one renewal.
import ../rules/money { dollars }
import ../rules/spiral { Reading }
import ../state/one_price

// The first renewal has no earlier one to be compared with.
pub view StartingPoint(reading: Reading) {
  <div class="controls watch">
    <p class="measure"><span>"Departures "</span> <b>{reading.departures}</b></p>
    <p class="measure"><span>"Break-even "</span> <b>{price(reading)}</b></p>
    <p class="finding">
      "This is the starting point. A spiral takes both rising from here, twice running."
    </p>
  </div>
}

pub view SpiralWatch(number: Int, before: Reading, after: Reading) {
  live departures_rose = spiral.departures_rose(before, after)
  live break_even_rose = spiral.break_even_rose(before, after)

  <div class="controls watch" class.declared={one_price.spiral_at == number}>
    <Measure
      label="Departures"
      change="{before.departures} → {after.departures}"
      rose={@departures_rose}
    />
    <Measure label="Break-even" change="{price(before)} → {price(after)}" rose={@break_even_rose}/>
    <p class="finding">
      if one_price.spiral_at == number {
        "Both have risen twice running. This is a spiral."
      } else if one_price.spiral_at is some(declared) and declared < number {
        "The spiral was declared at renewal {declared}."
      } else if @departures_rose and @break_even_rose {
        "Both rose, but once isn't a spiral."
      } else {
        "No spiral: that takes both rising, twice running."
      }
    </p>
  </div>
}

fn price(reading: Reading) -> Text { reading.break_even.map(dollars) else "none" }

view Measure(label: Str, change: Str, rose: Bool) {
  <p class="measure">
    <span>"{label} "</span>
    <b>"{change} "</b>
    <span class.loss={rose}>
      if rose { "▲ Rose" } else { "Didn't rise" }
    </span>
  </p>
}
