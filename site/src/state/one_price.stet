// What the reader has chosen while there's one price for everyone.
import ../rules/guess { Guess }
import ../rules/money { Usd }
import ../rules/renewals { Renewal }
import ../rules/spiral
import ../rules/town

// The premiums that she can pick from, in dollars.
pub const lowest = 600
pub const highest = 1_400
pub const notch = 10

pub var premium: Usd = town.old_premium
pub var guess = Guess {}

// A price that she tries with hindsight. It's kept apart so that it doesn't rewrite her renewals.
pub var trial_premium: Usd = 1_000

pub live history = renewals.play_out(town.households, @premium)
pub live readings = spiral.readings(town.households, @history)
pub live spiral_at = spiral.declared_at(@readings)

// A new premium can end the story before the renewal that's being read, and then this is the last.
pub fn renewal(number: Int) -> Renewal { @history[min(number, @history.size) - 1] }

// Picks the allowed premium that's nearest to this many dollars.
pub fn pick(wanted: Int) {
  @premium = Usd((wanted.clamp(lowest, highest) + notch / 2) / notch * notch)
}

pub fn set_guess(next: Guess) { @guess = next }

pub fn try_premium(dollars: Int) { @trial_premium = Usd(dollars) }
