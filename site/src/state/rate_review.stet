// What the reader has chosen in the rate review. The other chapters' markets never read it.
import json { Json }
import storage
import ../rules/rates { Change, Rates, YearNumber, last_year }
import ../rules/review
import ./design

pub data Chosen { year: YearNumber = 2, rates: Rates = Rates(), is_matching: Bool = false }

Chosen is Json

// Only snapshot.stet should use this from outside.
pub live chosen = storage.slot("rate_review", Chosen {}, area: :session)

pub live is_matching = @chosen.value.is_matching

pub live years =
  review.years(design.with_deductible, @chosen.value.rates, is_matching: @is_matching)

pub live picked = @years[@chosen.value.year - 1]
pub live last = @years[last_year - 1]

pub fn pick(year: YearNumber) { @chosen.change(it => it.year = year) }

pub fn set_matching(is_on: Bool) { @chosen.change(it => it.is_matching = is_on) }

// A year's changes, for the bands that there are now.
pub fn changes(year: Int) -> List<Change> {
  saved = @chosen.value.rates
  List.filled_by(design.bands.list().size, band => saved.change(year, band))
}

pub fn set_change(year: Int, band: Int, change: Change) {
  @chosen.change(it => it.rates.set(year, band, band + 1, change))
}

// A band that doesn't exist for now keeps its change.
pub fn set_present_bands(year: Int, change: Change) {
  count = design.bands.list().size
  @chosen.change(it => it.rates.set(year, 0, count, change))
}

pub fn restore_changes() { @chosen.change(it => it.rates = Rates()) }
