// The sentences about a renewal, which depend on how it went.
import ../rules/book { Book }
import ../rules/household { Household }
import ../rules/money { Usd, dollars }
import ../rules/renewals { Renewal }

pub fn title(renewal: Renewal) -> Text {
  left = renewal.leavers.size
  if renewal.number == 1 {
    return if left == 0 {
      "Everyone stays"
    } else {
      "{left.with_noun("household walks", "households walk")} away"
    }
  }

  outcome = if left == 0 {
    "nobody leaves"
  } else if left == 1 {
    "1 leaves"
  } else {
    "{left} leave"
  }

  "At {dollars(renewal.premium)}, {outcome}"
}

// `expected` is the book that this renewal's premium was set for.
pub fn cause(renewal: Renewal, expected: Book) -> Text {
  var text = ""
  if renewal.number > 1 {
    text.add(
      "You raise the price just enough to break even on last year's {expected.policies} households. "
    )
  }

  if renewal.leavers.is_empty() {
    return text + "It's within everyone's limit, so the pool doesn't change."
  }

  lost_premiums = renewal.premium * renewal.leavers.size
  lost_claims = expected.claims - renewal.book.claims
  only = if lost_claims < lost_premiums { "only " } else { "" }
  text
    + "Those who leave take {dollars(lost_premiums)} of premiums with them, and {only}{dollars(lost_claims)} of claims."
}

// `before` is the profit on paper at the first renewal, and last year's profit after that.
pub fn effect(renewal: Renewal, before: Usd) -> Text {
  profit = renewal.book.profit
  loss = dollars(profit.abs())
  if profit >= 0 {
    return "The losses stop, with {renewal.book.policies} households left."
  }

  if renewal.number == 1 {
    return if before >= 0 {
      "Your {dollars(before)} profit on paper is really a {loss} loss."
    } else {
      "You lose {loss}."
    }
  }

  if profit < before {
    "The higher price deepens your loss, from {dollars(-before)} to {loss}."
  } else {
    "You still lose {loss}, on a smaller book."
  }
}

// Names the best risk among those who left, since a name is easier to remember than a count.
pub fn farewell(leavers: [Household]) -> Text? {
  best = try leavers.min_by(it => it.chance)
  "The best risk that you lost is the {best.name} household. It cost {dollars(best.expected_claims())} "
    + "a year, and would have paid {dollars(best.limit())}."
}
