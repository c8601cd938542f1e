// How leavers, joiners and switchers take a year's planned profit to its outcome.
import ./book { claims_on, premium_to }
import ./choice { Choice, has_distinct_policies }
import ./money { Usd }

// What a household did about your policies, from one year to the next. It has just one of these, so
// it can't be counted twice. Going between the rival and no policy is nothing to you.
pub type Move = unmoved | left | joined | switched

pub fn Move.of(before: Choice, after: Choice) -> Move {
  spec was_yours = before.policy?.insurer == :you
  spec is_yours = after.policy?.insurer == :you
  claim (result == :left) == (was_yours and not is_yours)
  claim (result == :joined) == (is_yours and not was_yours)
  claim (result == :switched)
    == (was_yours and is_yours and before.policy?.deductible != after.policy?.deductible)

  match (before.is_with(:you), after.is_with(:you)) {
    (true, false) => :left
    (false, true) => :joined
    (true, true) if before.policy?.deductible != after.policy?.deductible => :switched
    else => :unmoved
  }
}

// Your profit on this household if it kept last year's policy, at this year's price.
fn planned(before: Choice, after: Choice) -> Usd {
  claim if before.policy is some(held) and held.insurer == :you {
    any offer in after.offers {
      offer.insurer == :you
        and offer.deductible == held.deductible
        and result == offer.premium - after.household.expected_claims(held.deductible)
    }
  } else {
    result == 0
  }

  held = before.policy else return 0
  if held.insurer != :you { return 0 }
  kept = after.offers.first_where(it => it.insurer == :you and it.deductible == held.deductible)
    else panic("each of your policies is offered every year")
  kept.premium - after.household.expected_claims(held.deductible)
}

fn earned(choice: Choice) -> Usd { premium_to(choice, :you) - claims_on(choice, :you) }

// Those who made one kind of move, and what they add to the planned profit.
pub data Movers { households: Int = 0, amount: Usd = 0 }

fn Movers.add(edit self, amount: Usd) {
  @households += 1
  @amount += amount
}

pub type Bridge {
  // There's one for each household.
  pub readonly moves: List<Move>,
  pub readonly plan: Usd,
  pub readonly leavers: Movers,
  pub readonly joiners: Movers,
  pub readonly switchers: Movers,
}
  // Each group counts those who made its move, and nobody else.
  claim @leavers.households == @moves.count(it => it == :left)
  claim @joiners.households == @moves.count(it => it == :joined)
  claim @switchers.households == @moves.count(it => it == :switched)

// How many of the first `count` households were your customers, and now hold none of your policies.
pub spec fn lost(before: [Choice], after: [Choice], count: Int) -> Int {
  require 0 <= count <= before.size and count <= after.size

  range_list(0, count).count(i => before[i].is_with(:you) and not after[i].is_with(:you))
}

// What the first `count` households add to this move's amount.
spec fn total(before: [Choice], after: [Choice], move: Move, count: Int) -> Usd {
  require 0 <= count <= before.size and count <= after.size

  range_list(0, count).sum(i => {
    if Move.of(before[i], after[i]) != move { return 0 }
    match move {
      :left => -planned(before[i], after[i])
      :joined => earned(after[i])
      else => earned(after[i]) - planned(before[i], after[i])
    }
  })
}

// Takes the same households' choices, last year and this year.
pub fn Bridge.between(before: [Choice], after: [Choice]) -> Bridge {
  require before.size == after.size
  claim result.moves.size == after.size
  claim every i, move in result.moves { move == Move.of(before[i], after[i]) }
  claim result.plan == range_list(0, after.size).sum(i => planned(before[i], after[i]))
  claim result.leavers.households == lost(before, after, after.size)
  claim result.leavers.amount == total(before, after, :left, after.size)
  claim result.joiners.amount == total(before, after, :joined, after.size)
  claim result.switchers.amount == total(before, after, :switched, after.size)

  // The three amounts lead from the plan to the premiums minus the claims, with nothing left over.
  claim if every choice in after { has_distinct_policies(choice) } {
    result.plan + result.leavers.amount + result.joiners.amount + result.switchers.amount
      == after.sum(it => premium_to(it, :you)) - after.sum(it => claims_on(it, :you))
  }

  var moves = List<Move>(), plan: Usd = 0
  var leavers = Movers {}, joiners = Movers {}, switchers = Movers {}
  for i, now in after {
    invariant leavers.households == lost(before, after, i)
    invariant leavers.amount == total(before, after, :left, i)
    invariant joiners.amount == total(before, after, :joined, i)
    invariant switchers.amount == total(before, after, :switched, i)
    invariant if every choice in after { has_distinct_policies(choice) } {
      plan + leavers.amount + joiners.amount + switchers.amount
        == after[..i].sum(it => premium_to(it, :you)) - after[..i].sum(it => claims_on(it, :you))
    }

    move = Move.of(before[i], now)
    hoped = planned(before[i], now)
    moves.push(move)
    plan += hoped
    match move {
      :left => leavers.add(-hoped)
      :joined => joiners.add(earned(now))
      :switched => switchers.add(earned(now) - hoped)
      :unmoved => {}
    }
  }

  Bridge { moves, plan, leavers, joiners, switchers }
}
