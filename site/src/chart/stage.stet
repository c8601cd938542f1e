// The chart that stays in view while the text scrolls past.
import ../state/design
import ../state/lookup
import ../state/one_price
import ../state/outcomes
import ../state/rate_review
import ../state/reading
import ./bills { Bills, Tally }
import ./cuts { Cuts }
import ./house_tip { HouseTip }
import ./labels { Labels }
import ./lineup { Columns, Grid, Prices, Streets }
import ./market_scenes
import ./price_scenes
import ./scene { Scene }
import ./sums { Sums }
import ./surface { Surface }
import ./town_scenes
import ./trends { Trends }

live renewal =
  one_price.renewal(if reading.step is :renewal(number) { number } else { one_price.history.size })

live shown = match reading.step {
  :claims => town_scenes.by_claims()
  :limits => town_scenes.with_limits()
  :by_limit => town_scenes.by_limit()
  :premium => price_scenes.on_paper(one_price.premium)
  :guess => price_scenes.as_guessed(one_price.premium, one_price.guess)
  :renewal(1) => price_scenes.revealed(one_price.history, one_price.guess)
  :renewal(_) | :verdict => price_scenes.at_renewal(@renewal, one_price.history)
  :any_price => price_scenes.at_price(one_price.trial_premium)
  :bands => market_scenes.of(design.banded)
  :rival => market_scenes.of(design.contested)
  :deductible => market_scenes.of(design.with_deductible)
  :review => market_scenes.in_year(design.with_deductible, rate_review.picked)
  :who_pays => market_scenes.who_pays(outcomes.selected.phrase, outcomes.selected_choices)
}

pub view Stage() {
  var labels = Labels {}

  task find_room_for_labels {
    restart on @shown

    loop {
      await next_draw()
      @labels = Labels.measure(@shown.prices)
      await Window.wait_for(["resize"])
    }
  }

  <figure
    class="stage at-{reading.step.name}"
    class.with-bands={reading.step.has_bands()}
    class.editing-bands={reading.step.edits_bands()}
    data-guarded=""
  >
    <figcaption>{@shown.title}</figcaption>
    if @shown.book is some(book) { <Sums book={book}/> }
    if reading.step == :who_pays {
      <Tally choices={outcomes.selected_choices}/>
    } else {
      <Legend scene={@shown}/>
    }
    <Surface>
      <div class="plot">
        <Grid left_out={@labels.left_out}/>
        if reading.step == :who_pays {
          <Bills choices={outcomes.selected_choices}/>
        } else {
          <Columns scene={@shown}/>
        }
        <Prices scene={@shown} shifts={@labels.shifts}/>
        if reading.step.has_bands() { <Cuts is_editable={reading.step.edits_bands()}/> }
        if reading.step is :renewal(_) | :verdict {
          <Trends history={one_price.history} reached={@renewal}/>
        }
      </div>
      <Streets scene={@shown} looked_up={lookup.place}/>
    </Surface>
    for figure in @shown.figures if figure.place == lookup.place {
      <HouseTip description={figure.description}/>
    }
  </figure>
}

view Legend(scene: Scene) {
  <ul class="legend">
    <li class="key-claims">"Expected claims"</li>
    if scene.shows_limits { <li class="key-limit">"Most it will pay"</li> }
    if scene.figures.any(it => it.higher_deductible_limit is not none) {
      <li class="key-higher-deductible-limit">"…at the higher deductible"</li>
    }
    if scene.book is not none {
      <li class="key-gain">"Your gain"</li>
      <li class="key-loss">"Your loss"</li>
    }
    if scene.streets.has(:higher_deductible) {
      <li class="key-higher-deductible">"Discounted price"</li>
    }
    if scene.streets.has(:rival) { <li class="key-quote">"Rival's price"</li> }
    if scene.figures.any(it => it.is_surprise) { <li class="key-surprise">"You guessed wrong"</li> }
    if scene.figures.any(it => it.move is not none) {
      <li class="key-left">"Left"</li>
      <li class="key-joined">"Joined"</li>
    }
  </ul>
}
