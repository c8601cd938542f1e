// The reader's settings as they were when a press began. Restoring one of these is the only way
// that a press is taken back, since sliding back wouldn't restore her own bands, or rate changes
// that differ.
import ./design
import ./one_price
import ./rate_review

pub data Snapshot { prices: one_price.Chosen, market: design.Chosen, review: rate_review.Chosen }

// How much of a snapshot to restore.
pub type Scope = everything | premium | guess | bands

pub fn Snapshot.now() -> Snapshot {
  Snapshot {
    prices: one_price.chosen.value,
    market: design.chosen.value,
    review: rate_review.chosen.value,
  }
}

pub fn Snapshot.restore(self, scope: Scope) {
  current = Snapshot.now()
  var wanted = copy current
  match scope {
    :everything => wanted = self
    :premium => wanted.prices.premium = @prices.premium
    :guess => wanted.prices.guess = @prices.guess
    :bands => wanted.market.bands = @market.bands
  }

  // A press that changed nothing saves nothing.
  if wanted.prices != current.prices { one_price.chosen.set(wanted.prices) }
  if wanted.market != current.market { design.chosen.set(wanted.market) }
  if wanted.review != current.review { rate_review.chosen.set(wanted.review) }
}
