import ./ames { facing, on_higher_deductible, on_standard, uninsured }

const with_rival = facing(1_400, 1_100, rivals: 1_160)

test "each kind of move, worked by hand" {
  (before, after, move, plan, amount) = each(
    (on_standard, facing(1_260, 1_050), Move.unmoved, 110, 0),
    (on_higher_deductible, facing(1_500, 950), Move.unmoved, 150, 0),
    (with_rival, uninsured, Move.unmoved, 0, 0),
    (on_standard, with_rival, Move.left, 250, -250),
    (on_higher_deductible, uninsured, Move.left, 500, -500),
    (with_rival, on_standard, Move.joined, 0, 50),
    (uninsured, on_higher_deductible, Move.joined, 0, 100),
    (on_standard, on_higher_deductible, Move.switched, 350, -250),
    (on_higher_deductible, on_standard, Move.switched, 200, -150),
  )

  bridge = Bridge.between([before], [after])
  expect (bridge.moves, bridge.plan) == ([move], Usd(plan))
  for (kind, movers) in [
    (Move.left, bridge.leavers),
    (Move.joined, bridge.joiners),
    (Move.switched, bridge.switchers),
  ] {
    expect movers
      == if kind == move { Movers { households: 1, amount: Usd(amount) } } else { Movers {} }
  }
}

test "losing a customer who was planned at a loss adds to the plan" {
  bridge = Bridge.between([on_standard], [facing(1_100, 1_000, rivals: 1_050)])
  expect (bridge.plan, bridge.leavers.amount) == (-50, 50)
}
