import test_tabs { BrowserTab, css }
import ../helpers { open_at, pick_bands, set_all, set_changes, style_number, waterfall }
import ../rules/town

with test_tabs

fn sentence(tab: BrowserTab) -> Text { tab.texts(css(".against-plan")).join("") }

test "the first plan is a profit, and its leavers and switcher make it a loss" {
  tab = open_at("review")
  expect waterfall(tab) == [
    "Plan (26) $349.75",
    "Leavers (5) −$582.55",
    "Joiners (0) $0.00",
    "Switchers (1) −$28.90",
    "Outcome (21) −$261.70",
  ]

  expect sentence(tab)
    == "You lose $261.70, which is $611.45 worse than the plan and $457.35 better than last year."

  // The track runs from −$261.70 to $349.75, so zero is 42.8% of the way along.
  for i, expected in ["42.8 57.2", "4.7 95.3", "4.7 0.0", "0.0 4.7", "0.0 42.8"] {
    bar = ".waterfall li:nth-child({i + 1}) i"
    expect ["left", "width"].map(it => style_number(tab, bar, it).to_fixed(1)).join(" ") == expected
  }

  tab.click("Year 1")
  expect waterfall(tab) == [] and sentence(tab) == "" and tab.has_text(css(".rates"), "no plan")
}

test "mixed changes bring joiners as well as leavers" {
  tab = open_at("review")
  set_changes(tab, 2, [-10, 15, 0, 0])
  expect waterfall(tab) == [
    "Plan (26) −$485.05",
    "Leavers (2) −$297.60",
    "Joiners (5) $144.20",
    "Switchers (0) $0.00",
    "Outcome (29) −$638.45",
  ]

  expect sentence(tab)
    == "You lose $638.45, which is $153.40 worse than the plan and $80.60 better than last year."
}

test "a cut can beat its plan, and still be worse than last year" {
  tab = open_at("review")
  set_changes(tab, 2, [-10, 0, 0, 0])

  // Thirteen customers pay $36 less, and the same five join as with the mixed changes.
  expect sentence(tab)
    == "You lose $1,042.85, which is $144.20 better than the plan and $323.80 worse than last year."
}

test "with no change nobody moves, and the outcome is the plan" {
  tab = open_at("review")
  set_changes(tab, 2, [0, 14, 3, 3])
  for year in 3..=5 {
    set_all(tab, year, 0)
    expect waterfall(tab)[1..4] == ["Leavers (0) $0.00", "Joiners (0) $0.00", "Switchers (0) $0.00"]
    expect sentence(tab)
      == "You make $122.35, which is the same as the plan and the same as last year."
  }
}

test "a large planned profit can come out as a larger loss" {
  tab = open_at("review")
  tab.click("The rival is in town")
  pick_bands(tab, "One band")
  tab.click("Year 4")
  expect (waterfall(tab)[0], waterfall(tab)[4])
    == ("Plan (42) $1,648.15", "Outcome (35) −$1,761.85")
}

test "a book can empty, stay empty and fill again" {
  tab = open_at("review")
  for year in 2..=3 { set_all(tab, year, 30) }
  expect waterfall(tab) == [
    "Plan (4) $992.50",
    "Leavers (4) −$992.50",
    "Joiners (0) $0.00",
    "Switchers (0) $0.00",
    "Outcome (0) $0.00",
  ]

  expect sentence(tab)
    == "With no customers you make nothing, which is $992.50 worse than the plan and $100.50 worse "
      + "than last year."

  set_all(tab, 4, 30)
  expect waterfall(tab).all(it => it.ends_with(" $0.00"))
  expect style_number(tab, ".waterfall li:first-child i", "left") == 50.0
  expect sentence(tab)
    == "With no customers you make nothing, which is the same as the plan and the same as last year."

  // No. 48 comes back for $2,800, with expected claims of $2,687.55.
  set_all(tab, 5, -20)
  expect sentence(tab)
    == "You make $112.45, which is $112.45 better than the plan and $112.45 better than last year."
}

expect result_of(Book.supposing([town.households[0]], 241.50)) == "You break even"
