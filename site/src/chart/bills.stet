// What each household pays, as a bar that rises or falls from the old levy.
import ../rules/choice { Choice }
import ../rules/impact { Impact }
import ../rules/money { dollars }
import ../rules/town
import ./scale
import ./scene { Figure }

pub view Bills(choices: List<Choice>) {
  <div class="bills" role="img" aria-label="Each household's premium, against the old levy">
    for place, choice in choices key place {
      figure = Figure.after(choice)
      premium = choice.policy?.premium else town.old_premium
      <div
        class="column on-{figure.street.name}"
        data-house={figure.id}
        data-tip={figure.description}
        style.left="{scale.width(place)}%"
      >
        <i
          class="change"
          style.bottom="{scale.height(min(premium, town.old_premium))}%"
          style.height="{scale.height((premium - town.old_premium).abs())}%"
        ></i>
      </div>
    }
  </div>
}

pub view Tally(choices: List<Choice>) {
  live impact = Impact.of(choices, town.old_premium)

  <dl class="sums tally">
    <div><dt>"Pay less"</dt><dd>{@impact.pay_less}</dd></div>
    if @impact.pay_same > 0 {
      <div><dt>"Pay the same"</dt><dd>{@impact.pay_same}</dd></div>
    }
    <div><dt>"Pay more"</dt><dd>{@impact.pay_more}</dd></div>
    <div><dt>"Uninsured"</dt><dd>{@impact.uninsured}</dd></div>
  </dl>
  <ul class="legend">
    <li>"Compared with the old levy of {dollars(town.old_premium)}"</li>
    <li class="key-uninsured">"No policy"</li>
  </ul>
}
