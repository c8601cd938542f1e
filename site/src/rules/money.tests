import ../model

test "an amount is written to the cent, whatever its size or sign" (cents: i32) {
  expect to_the_cent(Usd.units(cents)) == model.exact(cents)
  expect dollars(Usd.units(cents)) == model.brief(cents)
}
