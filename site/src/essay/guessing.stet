// Asking the reader who will stay, and telling her how she did.
import ../controls/houses { House, place_after }
import ../rules/guess { Guess }
import ../rules/money { dollars }
import ../rules/town
import ../state/one_price
import ../state/reading
import ./passage { Passage }

pub view GuessWhoStays() {
  <Passage step={:guess} title="Who stays at {dollars(one_price.premium)}?">
    <p>
      "Before the letters go out, make a guess. Sweep across the chart, or press the houses here, to "
      "put out the lights of those you think will leave."
    </p>
    <div class="controls">
      <HousePicker/>
      <div class="row">
        <button class="primary" on.click={reading.go_to(:renewal(1))}>"Send the letters"</button>
        <button class="ghost" on.click={one_price.set_guess(Guess {})}>"Clear my guess"</button>
      </div>
    </div>
  </Passage>
}

// Tab stops at just one of the houses, and the arrow keys move among them.
view HousePicker() {
  var current: Size = 0

  fn move_by(key: KeyEvent) {
    @current = place_after(key, @current) else return
    Window.focus("guess-{@current}")
  }

  <div
    class="house-picker"
    data-guarded=""
    role="toolbar"
    aria-label="Who stays"
    on.keydown={move_by(event)}
  >
    for place, household in town.households {
      stays = one_price.guess.stays(place)
      <button
        id="guess-{place}"
        class="plain {if stays { "on-will_stay" } else { "on-will_leave" }}"
        aria-label="No. {household.id}, {household.name}, stays"
        aria-pressed={stays}
        data-tip="{household.name}. Expected claims {dollars(household.expected_claims())}."
        tabindex={if place == @current { 0 } else { -1 }}
        on.focus={@current = place}
        on.click={one_price.set_guess(one_price.guess.swept(place, place))}
      >
        <House/>
      </button>
    }
  </div>
}

pub view GuessResult() {
  live score = one_price.guess.score(one_price.history[0].choices)

  <p class="score">
    if @score.right == town.size {
      "You guessed all {town.size} right. Have you thought of becoming an actuary?"
    } else {
      "You guessed {@score.right} of {town.size} right."
      if @score.left_anyway > 0 { " {@score.left_anyway} left that you were counting on." }
      if @score.stayed_anyway > 0 { " {@score.stayed_anyway} stayed that you'd written off." }
    }
  </p>
}
