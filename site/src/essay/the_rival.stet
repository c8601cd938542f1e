// The fifth chapter, in which a competitor arrives.
import ../controls/band_controls { BoundarySliders, MarginSlider }
import ../controls/slider { Slider }
import ../rules/book { Book }
import ../rules/money { Usd, dollars }
import ../rules/town
import ../state/design
import ./challenge { Challenge }
import ./passage { Passage }

pub view TheRival() {
  live alone = Book.of(design.banded.choices(), :you)
  live choices = design.contested.choices()
  live yours = Book.of(@choices, :you)
  live theirs = Book.of(@choices, :rival)

  <Passage step={:rival} chapter="5 · The rival" title="Then someone buys a better flood map">
    <p>
      "A rival arrives who can tell every house apart. " <b class="key-quote">"Its price"</b>
      " is each household's own expected claims, plus a margin. It wins whoever your bands "
      "overcharge the most, and is happy to leave you the rest."
    </p>
    <div class="controls">
      <div class="on-rival">
        <Slider
          label="The rival's margin"
          shown="{design.rival_margin}%"
          setting={design.rival_margin}
          low={0}
          high={design.highest_margin}
          on.slide={design.set_rival_margin(value)}
        />
      </div>
      <MarginSlider/>
      <BoundarySliders step={:rival}/>
    </div>
    <p class="takings">
      "It signs up {@theirs.policies.with_noun("household", "households")} and makes {dollars(@theirs.profit)}. "
      <strong>
        if @yours.profit == @alone.profit {
          "Your profit stays at " <Amount amount={@yours.profit}/> "."
        } else {
          "Your profit goes from " <Amount amount={@alone.profit}/> " to "
          <Amount amount={@yours.profit}/> "."
        }
      </strong>
    </p>
    <Challenge is_met={@yours.policies >= town.size / 2 and @yours.profit > 0}>
      "redraw your bands to keep half the town, and make a profit."
    </Challenge>
  </Passage>
}

// A browser is otherwise free to end a line between a minus sign and a dollar sign.
view Amount(amount: Usd) {
  <span class="amount">{dollars(amount)}</span>
}
