// Three small charts in the plot's empty corner, which gain a bar at each renewal.
import ../rules/money { Usd, dollars }
import ../rules/renewals { Renewal }

pub view Trends(history: List<Renewal>, reached: Renewal) {
  <div class="trends">
    <Trend
      label="Departures"
      latest="{reached.leavers.size}"
      amounts={history.map(it => it.leavers.size)}
      reached={reached.number}
    />
    <Trend
      label="Break-even price"
      latest={reached.book.break_even().map(dollars) else "None"}
      amounts={history.map(it => it.book.break_even()?.units else 0)}
      reached={reached.number}
    />
    <Trend
      label="Expected loss"
      latest={dollars(loss(reached))}
      amounts={history.map(it => loss(it).units)}
      reached={reached.number}
    />
  </div>
}

fn loss(renewal: Renewal) -> Usd { max(-renewal.book.profit, 0) }

view Trend(label: Str, latest: Str, amounts: List<Int>, reached: Int) {
  live tallest = max(amounts.max() else 0, 1)

  <div class="trend">
    <p>"{label} " <b>{latest}</b></p>
    <ol aria-hidden="true">
      for i, amount in amounts key i {
        percent = if i < reached { F64(amount) * 100.0 / F64(@tallest) } else { 0.0 }
        <li class.now={i + 1 == reached}><i style.height="{percent}%"></i></li>
      }
    </ol>
  </div>
}
