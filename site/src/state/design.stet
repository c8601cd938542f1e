// The market that the reader designs in the second half of the essay.
import json { Json }
import storage
import ../rules/bands { Bands }
import ../rules/household { Deductible }
import ../rules/market { HigherDeductible, Market }

// With any more, a price could go off the top of the chart.
pub const highest_margin = 30
pub const highest_discount = 60

pub type Margin = Int where 0 <= it <= highest_margin
pub type Discount = Int where 0 <= it <= highest_discount
pub type AboveStandard = Deductible where it != :standard

const first_bands = Bands.at([24, 36, 42])

pub data Chosen {
  bands: Bands = first_bands,
  // The last bands that she drew herself, which she can come back to after trying ready-made ones.
  own_bands: Bands = first_bands,
  margin: Margin = 10,
  rival_margin: Margin = 15,
  deductible: AboveStandard = :high,
  discount: Discount = 30,
  keeps_rival: Bool = true,
}

Chosen is Json

// Only snapshot.stet should use this from outside.
pub live chosen = storage.slot("design", Chosen {}, area: :session)

pub live bands = @chosen.value.bands
pub live own_bands = @chosen.value.own_bands
pub live margin = @chosen.value.margin
pub live rival_margin = @chosen.value.rival_margin

pub live higher_deductible = HigherDeductible {
  deductible: @chosen.value.deductible,
  discount: @chosen.value.discount,
}

pub live keeps_rival = @chosen.value.keeps_rival

pub live banded = Market { bands: @bands, margin: @margin }
pub live contested = Market { ..@banded, rival_margin: @rival_margin }

// Chapter 6's market, before and after the higher deductible is offered.
pub live before_deductible = if @keeps_rival { @contested } else { @banded }
pub live with_deductible = Market { ..@before_deductible, higher_deductible: @higher_deductible }

pub fn try_bands(next: Bands) { @chosen.change(it => it.bands = next) }

pub fn draw_bands(next: Bands) {
  @chosen.change(it => {
    it.bands = next
    it.own_bands = next
  })
}

pub fn set_margin(percent: Margin) { @chosen.change(it => it.margin = percent) }

pub fn set_rival_margin(percent: Margin) { @chosen.change(it => it.rival_margin = percent) }

pub fn set_deductible(next: AboveStandard) { @chosen.change(it => it.deductible = next) }

pub fn set_discount(percent: Discount) { @chosen.change(it => it.discount = percent) }

pub fn set_keeps_rival(is_kept: Bool) { @chosen.change(it => it.keeps_rival = is_kept) }
