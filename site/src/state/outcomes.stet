// The five markets that the essay has been through, for comparing at the end.
import json { Json }
import storage
import ../rules/choice { Choice }
import ./design
import ./one_price
import ./rate_review

// `phrase` finishes a sentence such as "What each household pays".
pub table Outcome | label: Str    | phrase: Str {
  one_price       | "One price"   | "after the last renewal"
  bands           | "Bands"       | "with your bands"
  rival           | "Rival"       | "once the rival has come"
  deductible      | "Deductible"  | "with two deductibles"
  rate_review     | "Rate review" | "in year 5"
}

Outcome is Json

live picked = storage.slot("outcome", Outcome.deductible, area: :session)
pub live selected = @picked.value

pub fn select(outcome: Outcome) { @picked.set(outcome) }

pub fn choices(outcome: Outcome) -> List<Choice> {
  match outcome {
    :one_price => one_price.renewal(one_price.history.size).choices
    :bands => design.banded.choices()
    :rival => design.contested.choices()
    :deductible => design.with_deductible.choices()
    :rate_review => rate_review.last.choices
  }
}

pub live selected_choices = choices(@selected)
