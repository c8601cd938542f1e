// What the reader has chosen in the rate review. The other chapters' markets never read it.
import json { Json }
import storage
import ../rules/rates { Rates, YearNumber }
import ../rules/review
import ./design

data Chosen { year: YearNumber = 2, rates: Rates = Rates() }

Chosen is Json

live chosen = storage.slot("rate_review", Chosen {}, area: :session)

pub live years = review.years(design.with_deductible, @chosen.value.rates)
pub live picked = @years[@chosen.value.year - 1]

pub fn pick(year: YearNumber) { @chosen.change(it => it.year = year) }
