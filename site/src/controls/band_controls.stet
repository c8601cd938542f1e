// The controls for the bands, which chapters 4 to 6 share.
import ../rules/bands { Bands }
import ../rules/town
import ../state/design
import ../state/reading { Step }
import ../state/steadying
import ./slider { Slider }

const presets: List<(Text, Bands)> = [
  ("One band", Bands.at([])),
  ("Halves", Bands.at([24])),
  ("Sixths", Bands.at([8, 16, 24, 32, 40])),
]

pub view BandPresets() {
  <div class="segmented" role="group" aria-label="Bands">
    <button
      aria-pressed={design.bands == design.own_bands}
      on.click={design.try_bands(design.own_bands)}
    >
      "Your own"
    </button>
    for (label, bands) in presets key label {
      <button aria-pressed={design.bands == bands} on.click={design.try_bands(bands)}>
        {label}
      </button>
    }
  </div>
}

pub view MarginSlider() {
  <Slider
    label="Your margin"
    shown="{design.margin}%"
    setting={design.margin}
    low={0}
    high={design.highest_margin}
    on.slide={design.set_margin(value)}
  />
}

// These do what the pointer does in the chart, for someone who's using the keys.
pub view BoundarySliders(step: Step) {
  // A slider comes or goes above the buttons, and so may a line or a slider of an earlier chapter.
  fn redraw(next: Bands) {
    steadying.keep_still("#{step.id()} details .row")
    design.draw_bands(next)
  }

  fn split_widest() {
    widest =
      design.bands.list().max_by(band => band.to - band.from) else panic("there's always a band")
    redraw(design.bands.with_cut((widest.from + widest.to) / 2))
  }

  fn remove_last() {
    last = design.bands.cuts.last() else return
    redraw(design.bands.without_cut(last))
  }

  <details>
    <summary>"Set the boundaries with sliders"</summary>
    for i, cut in design.bands.cuts key i {
      <Slider
        label="Boundary {i + 1}"
        shown="After No. {cut}"
        setting={cut}
        low={1}
        high={town.size - 1}
        on.slide={design.draw_bands(design.bands.nudged(i, value))}
      />
    }
    <div class="row">
      <button class="small" disabled={design.bands.is_full()} on.click={split_widest()}>
        "Add a boundary"
      </button>
      <button class="small" disabled={design.bands.cuts.is_empty()} on.click={remove_last()}>
        "Remove the last"
      </button>
    </div>
  </details>
}
