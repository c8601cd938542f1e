// The end of the renewals: whether they made a spiral, and the record of them.
import fields
import extra/data_table { column }
import ../rules/money { dollars, to_the_cent }
import ../rules/renewals { Renewal }
import ../rules/town
import ../state/one_price
import ../state/reading
import ./passage { Passage }

pub view Verdict() {
  live last = one_price.renewal(one_price.history.size)
  live total_loss = -one_price.history.sum(it => it.book.profit)

  <Passage
    step={:verdict}
    chapter="3 · The verdict"
    title={
      if one_price.spiral_at is none { "A stampede, but not a spiral" } else { "That was a spiral" }
    }
  >
    <p>
      if one_price.spiral_at is some(number) {
        "By renewal {number}, each price rise was causing the next. "
      } else {
        "So many left so early that departures never rose twice running. The ending is no better. "
      }
      "You lost {dollars(@total_loss)} on the way, and {town.size - @last.book.policies} of "
      "the {town.size} households are uninsured. Actuaries call the cause "
      <em>"adverse selection"</em> "."
    </p>
    <Record/>
    if one_price.spiral_at is none {
      <button on.click={replay()}>"See a spiral, starting from {dollars(town.old_premium)}"</button>
    } else {
      <button on.click={reading.go_to(:premium)}>"Try another premium"</button>
    }
  </Passage>
}

fn replay() {
  one_price.pick(town.old_premium.to_int(:down))
  reading.go_to(:renewal(1))
}

data Row { year: Int, premium: Text, left: Int, break_even: Text, profit: Text }
Row is fields.Fields

fn Row.of(renewal: Renewal) -> Row {
  Row {
    year: renewal.number,
    premium: to_the_cent(renewal.premium),
    left: renewal.leavers.size,
    break_even: renewal.book.break_even().map(to_the_cent) else "None",
    profit: to_the_cent(renewal.book.profit),
  }
}

view Record() {
  live columns = [
    ("year", "No."), ("premium", "Premium"), ("left", "Left"), ("break_even", "Break-even"),
    ("profit", "Profit"),
  ].map(((field, label)) => column(field, label, sortable: false, numeric: true))
  live table = data_table.table(one_price.history.map(Row.of), row => "{row.year}", @columns)

  <data_table.Table table={@table} label="Your renewals" cards={false} class="record"/>
}
