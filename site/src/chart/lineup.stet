// The households in a line: a bar for expected claims, a dot for the most that each will pay, and
// below them a house on the street where it has ended up.
import ../controls/houses { House, place_after }
import ../rules/money { Usd, dollars }
import ../rules/town
import ./scale
import ./scene { Figure, PriceLine, Scene }

pub view Grid(left_out: List<Int>) {
  for amount in 0..=scale.ceiling by scale.grid_step {
    <div
      class="gridline"
      class.minor={amount % 1000 != 0}
      style.bottom="{scale.height(Usd(amount))}%"
    >
      <span class.left-out={left_out.has(amount)}>{dollars(Usd(amount))}</span>
    </div>
  }
}

pub view Columns(scene: Scene) {
  <div
    class="columns-of-town"
    class.with-limits={scene.shows_limits}
    role="img"
    aria-label={scene.title}
  >
    for figure in scene.figures {
      <Column figure={figure} shows_limit={scene.shows_limits}/>
    }
  </div>
}

view Column(figure: Figure, shows_limit: Bool) {
  // A hidden limit rests on its bar, and rises from there when it's revealed.
  live limit = if shows_limit { figure.limit } else { figure.claims }

  // The margin fills the gap between what the household costs you and what it pays.
  live pays = figure.pays else figure.claims

  <div
    class="column on-{figure.street.name}"
    data-house={figure.id}
    data-tip={figure.description}
    style.left="{scale.width(figure.place)}%"
  >
    <i class="stem" style.height="{scale.height(@limit)}%"></i>
    <i class="bar" style.height="{scale.height(figure.claims)}%"></i>
    <i
      class="margin"
      class.loss={@pays < figure.claims}
      style.bottom="{scale.height(min(@pays, figure.claims))}%"
      style.height="{scale.height((@pays - figure.claims).abs())}%"
    ></i>
    <i class="dot" style.bottom="{scale.height(@limit)}%"></i>
    if figure.higher_deductible_limit is some(higher_deductible_limit) {
      <i class="dot higher-deductible" style.bottom="{scale.height(higher_deductible_limit)}%"></i>
    }
    if figure.rival_quote is some(quote) {
      <i class="quote" style.bottom="{scale.height(quote)}%"></i>
    }
  </div>
}

pub view Prices(scene: Scene, shifts: List<Int>) {
  for i, premium in scene.earlier_prices key i {
    <div class="earlier-price" style.bottom="{scale.height(premium)}%"></div>
  }
  for i, line in scene.higher_deductible_prices key i {
    <Line line={line} class="higher-deductible-price"/>
  }
  for i, line in scene.prices key i {
    // A new tag is drawn once before it can be measured.
    <Line line={line} class="price" style.--shift="{shifts.get(i) else 0}px"/>
  }
}

view Line(line: PriceLine, ...div) {
  <div
    style.left="{scale.width(line.from)}%"
    style.width="{scale.width(line.to - line.from)}%"
    style.bottom="{scale.height(line.premium)}%"
    ...
  >
    <span>{dollars(line.premium)}</span>
  </div>
}

// Tab stops at one of the houses, and the arrow keys move among them to show their tooltips.
pub view Streets(scene: Scene, looked_up: Int?) {
  var current_id = 1

  fn move_from(figure: Figure, key: KeyEvent) {
    place = place_after(key, figure.place) else return
    next = scene.figures.first_where(it => it.place == place) else panic("each place has a house")
    Window.focus("house-{next.id}")
  }

  <div class="streets" role="group" aria-label="The houses">
    if looked_up is some(place) { <i class="looked-up" style.left="{scale.width(place)}%"></i> }
    for street in scene.streets key street.name {
      <p class="street on-{street.name}">
        "{street.label} " <b>{scene.figures.count(figure => figure.street == street)}</b>
      </p>
    }
    for figure in scene.figures {
      row = scene.streets.find(figure.street) else panic("a scene lists its streets")
      <div
        id="house-{figure.id}"
        class="lot on-{figure.street.name}"
        role="img"
        aria-label="No. {figure.id}"
        tabindex={if figure.id == @current_id { 0 } else { -1 }}
        class.surprise={figure.is_surprise}
        class.left={figure.move == :left}
        class.joined={figure.move == :joined}
        data-house={figure.id}
        data-tip={figure.description}
        style.left="{scale.width(figure.place)}%"
        style.--row={row}
        style.--place={figure.place}
        on.focus={@current_id = figure.id}
        on.keydown={move_from(figure, event)}
      >
        <House/>
      </div>
    }
  </div>
  <p class="ends"><span>"← {scene.ends.0}"</span> <span>"{scene.ends.1} →"</span></p>
}
