// The chart that stays in view while the text scrolls past.
import ../state/reading
import ./lineup { Columns, Grid, Streets }
import ./scene

live shown = match reading.step {
  :claims => scene.by_claims()
  :limits => scene.with_limits()
  :by_limit => scene.by_limit()
}

pub view Stage() {
  <figure class="stage">
    <figcaption>{@shown.title}</figcaption>
    <ul class="legend">
      <li class="key-claims">"Expected claims"</li>
      if @shown.shows_limits { <li class="key-limit">"Most it will pay"</li> }
    </ul>
    <div class="plot">
      <Grid/>
      <Columns scene={@shown}/>
    </div>
    <Streets scene={@shown}/>
  </figure>
}
