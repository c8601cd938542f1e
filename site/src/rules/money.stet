// Dollars and cents. Amounts are exact, and are never rounded for show.

pub type Usd = Decimal(2)

// Writes "$1,234.50", with a true minus sign before a negative amount.
pub fn to_the_cent(amount: Usd) -> Text {
  cents = amount.units.abs()
  "{sign(amount)}${(cents / 100).with_commas()}.{(cents % 100).zero_pad(2)}"
}

// Leaves the cents off when there are none, which reads better in a sentence.
pub fn dollars(amount: Usd) -> Text {
  if amount.units % 100 != 0 { return to_the_cent(amount) }
  "{sign(amount)}${(amount.units.abs() / 100).with_commas()}"
}

fn sign(amount: Usd) -> Str {
  if amount < 0 { "−" } else { "" }
}

expect to_the_cent(1234.5) == "$1,234.50"
expect to_the_cent(-0.07) == "−$0.07"
expect to_the_cent(0) == "$0.00"
expect dollars(-1200) == "−$1,200"
expect dollars(788.45) == "$788.45"
