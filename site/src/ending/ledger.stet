// Every household's line in the selected market, so that the totals can be checked by hand.
import fields
import extra/data_table { column }
import ../chart/scene { Street }
import ../chart/sums { Sums }
import ../controls/outcome_picker { OutcomePicker }
import ../rules/book { Book }
import ../rules/choice { Choice }
import ../rules/money { Usd, to_the_cent }
import ../state/outcomes

data Row {
  number: Int,
  name: Text,
  policy: Text,
  limit: Usd,
  premium: Usd?,
  claims: Usd,
  profit: Usd?,
}

Row is fields.Fields

fn Row.of(choice: Choice) -> Row {
  household = choice.household
  Row {
    number: household.id,
    name: household.name,
    policy: Street.of(choice.policy).label,
    limit: household.limit(choice.policy?.deductible else :standard),
    premium: choice.policy?.premium,
    claims: household.expected_claims(choice.policy?.deductible else :standard),
    profit: if choice.is_with(:you) { Book.of([choice], :you).profit } else { none },
  }
}

pub view Ledger() {
  // The whole town fits on one page.
  var query = data_table.Query { page_size: 50 }
  live columns = [
    column("number", "No."),
    column("name", "Household"),
    column("policy", "Policy"),
    column("limit", "Most it will pay"),
    column("premium", "Premium"),
    column("claims", "Expected claims"),
    column("profit", "Your profit"),
  ]

  live table = data_table.table(
    outcomes.selected_choices.map(Row.of),
    row => row.name,
    @columns,
    @query,
    default_sort: "-profit",
    on.query: @query = value,
  )

  <div class="ledger">
    <div class="controls">
      <OutcomePicker/>
      <Sums book={Book.of(outcomes.selected_choices, :you)}/>
    </div>
    <data_table.Table table={@table} label="Every household" cards={false} class="lines">
      view cell(row, field) {
        match field {
          "limit" => <Amount amount={row.limit}/>
          "premium" => <Amount amount={row.premium}/>
          "claims" => <Amount amount={row.claims}/>
          "profit" => <Amount amount={row.profit}/>
          else => "{@table.cell_text(row, field)}"
        }
      }
    </data_table.Table>
  </div>
}

view Amount(amount: Usd?) {
  if amount is some(known) { <span class.loss={known < 0}>{to_the_cent(known)}</span> } else { "–" }
}
