// What the reader has chosen while there's one price for everyone.
import json { Json }
import storage
import ../rules/guess { Guess }
import ../rules/money { Usd }
import ../rules/renewals { Renewal }
import ../rules/spiral
import ../rules/town

// The premiums that she can pick from, in dollars.
pub const lowest = 600
pub const highest = 1_400
pub const notch = 10

// With hindsight, she can try prices up to this.
pub const highest_trial = 3_000

type Premium = Int where lowest <= it <= highest and it % notch == 0
pub type TrialPremium = Int where lowest <= it <= highest_trial

pub data Chosen {
  premium: Premium = town.old_premium.to_int(:down),
  guess: Guess = Guess {},
  // This is kept apart so that it doesn't rewrite her renewals.
  trial_premium: TrialPremium = 1_000,
}

Chosen is Json

// Only snapshot.stet should use this from outside.
pub live chosen = storage.slot("one_price", Chosen {}, area: :session)

pub live premium = Usd(@chosen.value.premium)
pub live guess = @chosen.value.guess
pub live trial_premium = Usd(@chosen.value.trial_premium)

pub live history = renewals.play_out(town.households, @premium)
pub live readings = spiral.readings(@history)
pub live spiral_at = spiral.declared_at(@readings)

// A new premium can end the story before the renewal that's being read, and then this is the last.
pub fn renewal(number: Int) -> Renewal { @history[min(number, @history.size) - 1] }

// Picks the allowed premium that's nearest to this many dollars.
pub fn pick(wanted: Int) {
  nearest = (wanted.clamp(lowest, highest) + notch / 2) / notch * notch
  @chosen.change(it => it.premium = nearest)
}

pub fn set_guess(next: Guess) { @chosen.change(it => it.guess = next) }

pub fn try_premium(dollars: TrialPremium) { @chosen.change(it => it.trial_premium = dollars) }
