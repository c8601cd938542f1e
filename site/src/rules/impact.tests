import ./renewals
import ./town

test "paying exactly the old premium is neither more nor less" {
  choices = renewals.at_one_price(town.households, 800)
  expect Impact.of(choices, 800) == Impact { pay_same: 42, uninsured: 6 }
  expect Impact.of(choices, 799.99) == Impact { pay_more: 42, uninsured: 6 }
}
