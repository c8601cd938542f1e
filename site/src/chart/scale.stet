// Converts between the town's numbers and positions in the chart, which are percentages.
import ../rules/money { Usd }
import ../rules/town

// The top of the chart, and the distance between its gridlines, in dollars.
pub const ceiling = 3_500
pub const grid_step = 500

pub fn height(amount: Usd) -> F64 { F64(amount.units) / F64(ceiling) }

// The width of this many households, which is also the left edge of the one in that place.
pub fn width(households: Int) -> F64 { F64(households) * 100.0 / F64(town.size) }
