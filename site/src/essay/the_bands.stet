// The fourth chapter, in which the reader draws pricing bands.
import ../controls/band_controls { BandPresets, BoundarySliders, MarginSlider }
import ../rules/bands { most_bands }
import ../rules/book { Book }
import ../state/design
import ./challenge { Challenge }
import ./passage { Passage }

const target = 45

pub view TheBands() {
  live book = Book.of(design.banded.choices(), :you)

  <Passage step={:bands} chapter="4 · Bands" title="Stop charging everyone the same">
    <p>
      "Start again with the whole town, and cut it into as many as {most_bands} bands. Each pays its "
      "own average claims, plus your margin."
    </p>
    <p>
      <strong>"Press above the houses to draw a boundary, or drag one."</strong>
      " Every band is a small pool, and if it's too wide its good risks still leave."
    </p>
    <div class="controls">
      <BandPresets/>
      <MarginSlider/>
      <BoundarySliders step={:bands}/>
    </div>
    <Challenge is_met={@book.policies >= target and @book.profit > 0}>
      "insure at least {target} households, and make a profit."
    </Challenge>
  </Passage>
}
