// The market that the reader designs in the second half of the essay.
import ../rules/bands { Bands }
import ../rules/market { Market, Percent }

// With any more, a price could go off the top of the chart.
pub const highest_margin = 30

pub const suggested_bands = Bands.at([24, 36, 42])

pub var bands = suggested_bands
pub var margin: Percent = 10
pub var rival_margin: Percent = 15

pub live banded = Market { bands: @bands, margin: @margin }
pub live contested = Market { ..@banded, rival_margin: @rival_margin }

pub fn set_bands(next: Bands) { @bands = next }

pub fn set_margin(percent: Percent) { @margin = percent }

pub fn set_rival_margin(percent: Percent) { @rival_margin = percent }
