// The line of arithmetic above the chart.
import ../rules/book { Book }
import ../rules/money { to_the_cent }

pub view Sums(book: Book) {
  <dl class="sums">
    <div><dt>"Premiums"</dt><dd>{to_the_cent(book.premiums)}</dd></div>
    <div class="minus"><dt>"Expected claims"</dt><dd>{to_the_cent(book.claims)}</dd></div>
    <div class="equals" class.gain={book.profit > 0} class.loss={book.profit < 0}>
      <dt>"Expected profit"</dt><dd>{to_the_cent(book.profit)}</dd>
    </div>
  </dl>
}
