// The five markets side by side.
import fields
import extra/data_table { column }
import ../rules/book { Book }
import ../rules/impact { Impact }
import ../rules/money { to_the_cent }
import ../rules/town
import ../state/outcomes { Outcome }

data Row {
  market: Text,
  pay_less: Int,
  pay_same: Int,
  pay_more: Int,
  uninsured: Int,
  customers: Int,
  profit: Text,
}

Row is fields.Fields

fn Row.of(outcome: Outcome) -> Row {
  choices = outcomes.choices(outcome)
  impact = Impact.of(choices, town.old_premium)
  book = Book.of(choices, :you)
  Row {
    market: outcome.label,
    pay_less: impact.pay_less,
    pay_same: impact.pay_same,
    pay_more: impact.pay_more,
    uninsured: impact.uninsured,
    customers: book.policies,
    profit: to_the_cent(book.profit),
  }
}

pub view Comparison() {
  live columns = [
    column("market", "Market", sortable: false),
    column("pay_less", "Pay less", sortable: false),
    column("pay_same", "Pay the same", sortable: false),
    column("pay_more", "Pay more", sortable: false),
    column("uninsured", "Uninsured", sortable: false),
    column("customers", "Your customers", sortable: false),
    column("profit", "Your expected profit", sortable: false, numeric: true),
  ]

  live table =
    data_table.table(Outcome.all.map(outcome => Row.of(outcome)), row => row.market, @columns)

  <data_table.Table table={@table} label="The five markets" class="comparison"/>
}
