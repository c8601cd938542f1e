// The rate review's years side by side, and what the spiral test makes of them.
import fields
import extra/data_table { column }
import ../rules/impact { Impact }
import ../rules/money { dollars, to_the_cent }
import ../rules/review { Year }
import ../rules/spiral { Reading }
import ../rules/town

data Row {
  year: Int,
  customers: Int,
  departures: Int,
  uninsured: Int,
  break_even: Text,
  plan: Text,
  profit: Text,
}

Row is fields.Fields

fn Row.of(year: Year) -> Row {
  Row {
    year: year.number,
    customers: year.book.policies,
    departures: year.departures(),
    uninsured: Impact.of(year.choices, town.old_premium).uninsured,
    break_even: year.book.break_even().map(to_the_cent) else "None",
    plan: year.bridge.map(it => to_the_cent(it.plan)) else "None",
    profit: to_the_cent(year.book.profit),
  }
}

pub view FiveYears(years: List<Year>) {
  live columns = [
    ("year", "Year"), ("customers", "Customers"), ("departures", "Departures"),
    ("uninsured", "Uninsured"), ("break_even", "Break-even price"), ("plan", "Planned profit"),
    ("profit", "Expected profit"),
  ].map(((field, label)) => column(field, label, sortable: false, numeric: true))
  live table = data_table.table(years.map(Row.of), row => "{row.year}", @columns)
  live total = years.sum(it => it.book.profit)
  live readings = review.readings(years)
  live spiral_at = spiral.declared_at(@readings)

  <div class="five-years">
    <data_table.Table table={@table} label="Your five years" cards={false} class="record"/>
    <p class="total">
      "Total profit over five years "
      <b class="amount" class.gain={@total > 0} class.loss={@total < 0}>{to_the_cent(@total)}</b>
    </p>
  </div>
  <p class="controls watch spiral-test" class.spiral={@spiral_at is not none}>
    if @spiral_at is some(number) {
      <b>"A spiral is declared at year {number}. "</b>
      {evidence(@readings[number - 3..number])}
    } else {
      <b>"No spiral. "</b>
      "That takes departures and the break-even price both rising, twice running."
    }
  </p>
}

// It says nothing of profit, which can improve during a spiral.
fn evidence(run: [Reading]) -> Text {
  departures = run.map(it => "{it.departures}").join(" → ")
  prices = run.map(it => dollars(it.break_even else panic("a price that rose exists"))).join(" → ")
  "Departures ({departures}) and the break-even price ({prices}) both rose twice running."
}
