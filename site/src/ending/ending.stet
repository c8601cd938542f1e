// What comes after the scrolling story: its lessons, its figures and its small print.
import ../rules/household { Deductible }
import ../rules/money { Usd, dollars }
import ../rules/rates { highest_price }
import ./comparison { Comparison }
import ./ledger { Ledger }

pub view Ending() {
  <div class="ending">
    <section>
      <h2>"Three questions for the next rate rise"</h2>
      <ol class="lessons">
        <li>
          <h3>"Who will leave?"</h3>
          <p>
            "A break-even price belongs to the pool that you had. Price for the one that will be left."
          </p>
        </li>
        <li>
          <h3>"Who can see more than you?"</h3>
          <p>
            "Every band is a small subsidy, and anyone with a sharper map can bid for those who pay it."
          </p>
        </li>
        <li>
          <h3>"Who is left without?"</h3>
          <p>
            "A book can break even while most of the town is uninsured. Profit alone won't show it."
          </p>
        </li>
      </ol>
    </section>
    <section>
      <h2>"Your five markets"</h2>
      <p>
        "These follow your choices above. One price is shown after its last renewal, and the rate "
        "review in year 5. Less, the same and more are against the old levy."
      </p>
      <Comparison/>
    </section>
    <section>
      <h2>"Check the arithmetic"</h2>
      <p>
        "Here is every household, with figures for the policy that it holds, or for a standard one "
        "if it has none. The last column adds up to your profit."
      </p>
      <Ledger/>
    </section>
    <SmallPrint/>
  </div>
}

view SmallPrint() {
  live comforts = Deductible.all
    .filter(it => it != :standard)
    .map(it => "{it.comfort}% at {dollars(Usd(it.amount))}")
    .join(", ")

  <section class="small-print">
    <h2>"The small print"</h2>
    <p>
      <b>"The town is invented. "</b>
      "Its numbers were picked to make the effect easy to see. There are no expenses, no inertia "
      "and no luck: every figure is an expectation."
    </p>
    <p>
      <b>"Each household holds one policy or none. "</b>
      "A policy is worth its expected claims plus peace of mind. A higher deductible leaves less "
      "of both, and of the peace of mind it keeps {@comforts}. The household takes the offer whose "
      "worth beats its price by the most, among those it can afford. In a tie it picks you."
    </p>
    <p>
      <b>"Profit is premiums minus expected claims, to the cent. "</b>
      "Only prices are rounded: break-even and the rival's up to a cent, and a band's up to a dollar."
    </p>
    <p>
      <b>"The rate review starts from chapter 6's market. "</b>
      "Each year's change applies to last year's price, which is rounded up again and stops at "
      "{dollars(highest_price)}. The discount comes off that, and the rival's prices don't move. The "
      "plan and its three steps add up to the year's profit, and no household is in two steps."
    </p>
    <p>
      <b>"Matching the rival is decided afresh in each of years 2 to 5. "</b>
      "With that switch on, any of last year's customers who would go to the rival keeps its standard "
      "policy with you, at the rival's price for its house. It isn't a leaver or a departure, and the "
      "plan counts it at that price. One on the higher deductible isn't matched, since it would pay "
      "the same for less cover. Nor is anyone else, and the bands' prices don't move."
    </p>
    <p>
      <b>"A spiral has a test. "</b>
      "It takes three renewals in a row, with more departures and a higher break-even price at the "
      "second than at the first, and at the third than at the second. The old scheme's year doesn't "
      "count, since nobody could leave. The rate review's years take the same test, with the whole "
      "book's break-even price. There, departures are last year's customers who hold neither of your "
      "policies, with nothing taken off for joiners, and in year 1 all who don't insure with you."
    </p>
  </section>
}
