// The third chapter, which has a passage for each renewal.
import ../rules/book { Book }
import ../rules/renewals { Renewal }
import ../rules/town
import ../state/one_price
import ./guessing { GuessResult }
import ./passage { Passage }
import ./renewal_text
import ./spiral_watch { SpiralWatch, StartingPoint }

pub view TheRenewals() {
  for i, renewal in one_price.history key i {
    before = if i == 0 {
      Book.supposing(town.households, renewal.premium)
    } else {
      one_price.history[i - 1].book
    }
    <RenewalPassage renewal={renewal} before={before}/>
  }
}

view RenewalPassage(renewal: Renewal, before: Book) {
  <Passage
    step={:renewal(renewal.number)}
    chapter="3 · Renewal {renewal.number}"
    title={renewal_text.title(renewal)}
  >
    if renewal.number == 1 { <GuessResult/> }
    <p class="account">
      "{renewal_text.cause(renewal, before)} "
      <strong>{renewal_text.effect(renewal, before.profit)}</strong>
    </p>
    if renewal_text.farewell(renewal.leavers) is some(farewell) {
      <p class="hint farewell">{farewell}</p>
    }
    if renewal.number == 1 {
      <StartingPoint reading={one_price.readings[0]}/>
      <p class="hint">
        "The break-even price would just cover the claims of those who stayed. After a loss, it's "
        "what you'll charge next year."
      </p>
    } else {
      <SpiralWatch
        number={renewal.number}
        before={one_price.readings[renewal.number - 2]}
        after={one_price.readings[renewal.number - 1]}
      />
    }
  </Passage>
}
