import test_tabs { css }
import ../helpers { column, drag_across, drawn_dollars, houses, open_at, sums }

with test_tabs

test "a higher deductible brings some of the uninsured back, with smaller claims" {
  tab = open_at("deductible")
  expect houses(tab, ".on-higher_deductible") == [39, 41, 46]
  expect houses(tab, ".on-uninsured") == [37, 45]
  expect sums(tab) == ["$21,067.10", "$21,786.15", "−$719.05"]
  expect tab.texts(css(".uptake")) == [
    "3 households take it, including 2 who had no insurance. 2 of the 3 can't afford the standard "
      + "policy. You're $117.95 better off.",
  ]

  // No. 39 pays 70% of $1,512, and is expected to claim 11.32% of $8,000.
  expect drawn_dollars(
    tab,
    ".higher-deductible-price:nth-child(3 of .higher-deductible-price)",
    "bottom",
  ) == "1058.40"
  expect drawn_dollars(tab, "{column(39)} .bar", "height") == "905.60"
  expect drawn_dollars(tab, "{column(39)} .margin:not(.loss)", "height") == "152.80"
}

test "with one band and no rival, it's the good risks who take it, as the text says" {
  tab = open_at("deductible")
  tab.click(css("#step-deductible button", text: "One band"))
  tab.click("The rival is in town")
  expect houses(tab, ".on-higher_deductible").size == 29
    and houses(tab, ".on-higher_deductible").max() == 30
  expect houses(tab, ".on-insured").min() == 31
  expect sums(tab) == ["$33,244.40", "$34,248.35", "−$1,003.95"]
}

test "nobody takes a higher deductible for nothing" {
  tab = open_at("deductible")
  tab.type("Discount", "0")
  expect tab.texts(css(".uptake"))
    == ["Nobody takes it at this discount. Your profit doesn't change."]
}

test "the challenge can be met with the rival in town" {
  tab = open_at("deductible")
  for (from, to) in [(24.0, 25.0), (20.0, 20.0), (31.0, 31.0)] { drag_across(tab, from, to) }
  expect tab.count(css("#step-deductible .met")) == 0
  tab.type("Discount", "35")
  expect sums(tab)[2] == "$5.70" and houses(tab, ".on-uninsured") == []
  expect tab.count(css("#step-deductible .met")) == 1
  tab.click(css("button", text: "$6,000"))
  expect tab.count(css("#step-deductible .met")) == 0
}

test "insuring everyone at a loss doesn't meet the challenge" {
  tab = open_at("deductible")
  tab.type("Discount", "60")
  expect houses(tab, ".on-uninsured") == [] and sums(tab)[2].starts_with("−")
  expect tab.has_text(css(".uptake"), "worse off.")
  expect tab.count(css("#step-deductible .met")) == 0
}

test "the chart shows why an uninsured household turns down the discounted price" {
  tab = open_at("deductible")

  // No. 45 is offered 70% of $2,429. To them it's worth 18.22% of $8,000, and 89% of $220.
  expect drawn_dollars(
    tab,
    ".higher-deductible-price:nth-child(4 of .higher-deductible-price)",
    "bottom",
  ) == "1700.30"
  expect tab.attribute(css(column(45)), "data-tip")
    == "No. 45, Zielinski. Expected claims $2,095.30. Will pay up to $2,315.30, or $1,653.40 with "
      + "the higher deductible. Offered your $2,429, your discounted $1,700.30 and the rival's "
      + "$2,409.60. Uninsured."
  expect tab.is_visible(css("{column(45)} .dot.higher-deductible"))
  expect drawn_dollars(tab, "{column(45)} .dot.higher-deductible", "bottom") == "1653.40"
}

test "it says how many takers can't afford the standard policy, only when there are any" {
  tab = open_at("deductible")
  tab.type("Discount", "22")
  expect houses(tab, ".on-higher_deductible") == [41]
  expect tab.has_text(css(".uptake"), ". That household can't afford the standard policy. ")

  // No. 37 is short of money too, but it isn't a taker.
  tab.type("Discount", "32")
  expect tab.has_text(css(".uptake"), ". 2 of the 6 can't afford the standard policy. ")

  tab.click(css("#step-deductible button", text: "One band"))
  tab.click("The rival is in town")
  expect houses(tab, ".on-higher_deductible") != [] and not tab.has_text(css(".uptake"), "afford")
}

test "a taker whose budget is just the standard price can afford it" {
  tab = open_at("deductible")
  tab.click(css("#step-deductible button", text: "One band"))
  for cut in [33.0, 42.0] { drag_across(tab, cut, cut) }
  tab.type(css("#step-bands [aria-label='Your margin']"), "22")
  tab.type("Discount", "40")

  // These three have $1,000, $1,100 and $1,500.
  expect tab.texts(css(".price"))[1] == "$1,500"
  expect [37, 39, 41].all(house => houses(tab, ".on-higher_deductible").has(house))
  expect tab.has_text(css(".uptake"), ". 2 of the 12 can't afford the standard policy. ")
}
