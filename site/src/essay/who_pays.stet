// The last chapter, which looks at the same markets from the households' side.
import ../controls/outcome_picker { OutcomePicker }
import ../rules/choice { Choice }
import ../rules/money { dollars }
import ../rules/town
import ../state/outcomes
import ./passage { Passage }

// A longer list of names than this is cut short.
const most_names = 7

pub view WhoPays() {
  <Passage step={:who_pays} chapter="8 · The bill" title="Who pays more, and who goes without">
    <p>
      "None of this made the river any safer. One price asked the hill to pay for the riverside, "
      "and the hill left. Sharper prices bring it back, and hand the riverside its own bill."
    </p>
    <div class="controls"><OutcomePicker/></div>
    <p class="hardest-hit">
      "{biggest_rise(outcomes.selected_choices)} "
      <strong>{left_out(outcomes.selected_choices)}</strong>
    </p>
    if outcomes.selected is :deductible | :rate_review {
      <p class="hint">
        "These are premiums alone. A higher deductible also costs more when the flood comes."
      </p>
    }
  </Passage>
}

fn biggest_rise(choices: [Choice]) -> Text {
  highest = choices.filter_map(it => it.policy?.premium).max() else town.old_premium
  if highest <= town.old_premium {
    return "Nobody pays more than the old {dollars(town.old_premium)}."
  }

  "The highest premium is {dollars(highest)}, up from {dollars(town.old_premium)}."
}

fn left_out(choices: [Choice]) -> Text {
  names = choices.filter(it => it.policy is none).map(it => it.household.name)
  if names.is_empty() { return "Everyone is insured." }
  others = if names.size > most_names { " and {names.size - most_names} more" } else { "" }
  "Uninsured: {names[..min(names.size, most_names)].join(", ")}{others}."
}
