// What the reader has chosen while there's one price for everyone.
import ../rules/money { Usd }
import ../rules/town

// The premiums that she can pick from, in dollars.
pub const lowest = 600
pub const highest = 1_400
pub const notch = 10

pub var premium: Usd = town.old_premium

// Picks the allowed premium that's nearest to this many dollars.
pub fn pick(wanted: Int) {
  @premium = Usd((wanted.clamp(lowest, highest) + notch / 2) / notch * notch)
}
