// The way from a year's plan to its outcome, as a waterfall and a sentence.
import ../rules/book { Book }
import ../rules/bridge { Bridge }
import ../rules/money { Usd, dollars, to_the_cent }

// A total's bar starts at zero, and any other starts where the bar above it ended.
data Bar { label: Text, households: Int, from: Usd = 0, amount: Usd, is_total: Bool = false }

fn Bar.total(label: Str, book: Book, amount: Usd) -> Bar {
  Bar { label, households: book.policies, amount, is_total: true }
}

fn Bar.to(self) -> Usd { @from + @amount }

fn bars_of(bridge: Bridge, before: Book, after: Book) -> List<Bar> {
  var bars: List<Bar> = [Bar.total("Plan", before, bridge.plan)]
  for (label, movers) in [
    ("Leavers", bridge.leavers),
    ("Joiners", bridge.joiners),
    ("Switchers", bridge.switchers),
  ] {
    from = bars[bars.size - 1].to()
    bars.push(Bar { label, households: movers.households, from, amount: movers.amount })
  }

  bars + [Bar.total("Outcome", after, after.profit)]
}

// `before` is last year's book, and `after` is this year's.
pub view PlanAndOutcome(bridge: Bridge, before: Book, after: Book) {
  live bars = bars_of(bridge, before, after)
  live levels = @bars.map(it => it.to()) + [Usd(0)]
  live lowest = @levels.min() else panic("zero is a level")
  live highest = @levels.max() else panic("zero is a level")

  // A book that stays empty has nothing but zeros, which are drawn in the middle.
  fn across(level: Usd) -> F64 {
    if @highest == @lowest { return 50.0 }
    F64(level - @lowest) * 100.0 / F64(@highest - @lowest)
  }

  <p class="hint">
    "The plan is your profit if last year's customers all kept their policies at the new prices, "
    "and nobody joined. Each line has its number of households."
  </p>
  <ol class="controls waterfall" aria-label="From plan to outcome">
    for i, bar in @bars key i {
      (left, right) = (across(min(bar.from, bar.to())), across(max(bar.from, bar.to())))
      <li class.total={bar.is_total} class.gain={bar.amount > 0} class.loss={bar.amount < 0}>
        <span>"{bar.label} ({bar.households}) "</span>
        <span class="track" style.--zero="{across(0)}%">
          <i style.left="{left}%" style.width="{right - left}%"></i>
        </span>
        <span class="amount">{to_the_cent(bar.amount)}</span>
      </li>
    }
  </ol>
  <p class="against-plan">
    "{result_of(after)}, which is "
    <strong>"{compared(after.profit, bridge.plan)} the plan"</strong>
    " and {compared(after.profit, before.profit)} last year."
  </p>
}

fn result_of(book: Book) -> Text {
  if book.policies == 0 { return "With no customers you make nothing" }
  if book.profit == 0 { return "You break even" }
  "You {if book.profit > 0 { "make" } else { "lose" }} {dollars(book.profit.abs())}"
}

fn compared(profit: Usd, other: Usd) -> Text {
  if profit == other { return "the same as" }
  "{dollars((profit - other).abs())} {if profit > other { "better" } else { "worse" }} than"
}
