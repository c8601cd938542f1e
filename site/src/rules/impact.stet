// How a market treats the households, compared with what they all used to pay.
import ./choice { Choice }
import ./money { Usd }

pub data Impact { pay_less: Int = 0, pay_same: Int = 0, pay_more: Int = 0, uninsured: Int = 0 }

pub fn Impact.of(choices: [Choice], old_premium: Usd) -> Impact {
  claim result.pay_less + result.pay_same + result.pay_more + result.uninsured == choices.size
  claim result.uninsured == choices.count(it => it.policy is none)
  claim result.pay_more
    == choices.count(it => it.policy is some(held) and held.premium > old_premium)

  // Going without is never passed off as a saving.
  claim result.pay_less
    == choices.count(it => it.policy is some(held) and held.premium < old_premium)

  var impact = Impact {}
  for choice in choices {
    match choice.policy {
      none => impact.uninsured += 1
      some(held) if held.premium > old_premium => impact.pay_more += 1
      some(held) if held.premium < old_premium => impact.pay_less += 1
      some(_) => impact.pay_same += 1
    }
  }

  impact
}
