// The market that the reader designs in the second half of the essay.
import ../rules/bands { Bands }
import ../rules/household { Deductible }
import ../rules/market { LeanPolicy, Market, Percent }

// With any more, a price could go off the top of the chart.
pub const highest_margin = 30

const first_bands = Bands.at([24, 36, 42])

pub var bands = first_bands

// The last bands that she drew herself, which she can come back to after trying ready-made ones.
pub var own_bands = first_bands
pub var margin: Percent = 10
pub var rival_margin: Percent = 15
pub var lean_policy = LeanPolicy { deductible: :high, discount: 30 }
pub var keeps_rival = true

pub live banded = Market { bands: @bands, margin: @margin }
pub live contested = Market { ..@banded, rival_margin: @rival_margin }

// The last chapter's market, before and after the higher deductible is offered.
pub live before_deductible = if @keeps_rival { @contested } else { @banded }
pub live with_deductible = Market { ..@before_deductible, lean_policy: @lean_policy }

pub fn try_bands(next: Bands) { @bands = next }

pub fn draw_bands(next: Bands) {
  @bands = next
  @own_bands = next
}

pub fn set_margin(percent: Percent) { @margin = percent }

pub fn set_rival_margin(percent: Percent) { @rival_margin = percent }

pub fn set_deductible(deductible: Deductible) { @lean_policy.deductible = deductible }

pub fn set_discount(percent: Percent) { @lean_policy.discount = percent }

pub fn set_keeps_rival(is_kept: Bool) { @keeps_rival = is_kept }
