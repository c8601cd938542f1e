// All that the reader had set when the latest press began. Sliding back wouldn't restore her own
// bands, or rate changes that differ.
import ./design
import ./one_price
import ./rate_review

var before_press: (one_price.Chosen, design.Chosen, rate_review.Chosen)? = none

pub fn remember() { @before_press = (one_price.all, design.all, rate_review.all) }

pub fn put_back() {
  (prices, market, rates) = @before_press else return
  if one_price.all != prices { one_price.set_all(prices) }
  if design.all != market { design.set_all(market) }
  if rate_review.all != rates { rate_review.set_all(rates) }
}
