// Compares the page, from chapter 4 to the end, with the plain model in model.tests. Each test sets
// up markets or a rate review with the page's controls. The chart, its tooltips, the text, the
// five-year table, the comparison and the ledger then all have to agree with the model.
import random
import test_tabs { BrowserTab, css, open_tab }
import ./helpers { column, drag_across, drawn_dollars, read, set_changes, sums }
import ./model { Design, Family, Policy, Reviewed, brief, exact }

with test_tabs

data Settings {
  cuts: List<Int>,
  margin: Int,
  rival_margin: Int,
  deductible: Int,
  discount: Int,
  keeps_rival: Bool = true,
  is_matching: Bool = false,
}

data Line { family: Family, policy: Policy? }

fn lines_of(design: Design) -> List<Line> {
  model.families().map(family => Line { family, policy: design.policy(family) })
}

// The style name and the label of the street that the household belongs on.
fn Line.street(self) -> (Text, Text) {
  held = @policy else return ("uninsured", "Uninsured")
  if held.is_rivals { return ("rival", "With the rival") }
  if held.deductible == 500 { return ("insured", "Insured with you") }
  ("higher_deductible", "With you, on the higher deductible")
}

fn Line.is_yours(self) -> Bool { @policy?.is_rivals == false }

fn Line.deductible(self) -> Int { @policy?.deductible else 500 }

fn Line.premium(self) -> Int { @policy?.premium else 0 }

fn Line.claims(self) -> Int { @family.claims(@deductible()) }

fn Line.in_ledger(self) -> Text {
  premium = if @policy is none { "–" } else { exact(@premium()) }
  profit = if @is_yours() { exact(@premium() - @claims()) } else { "–" }
  "{@family.house} {@family.name} {@street().1} {exact(@family.limit(@deductible()))} {premium} "
    + "{exact(@claims())} {profit}"
}

// It has the household's limit and price for each policy, so that a reader can check its choice.
fn Line.tooltip(self, design: Design) -> Text {
  higher_deductible = if design.higher_deductible is some((deductible, _)) {
    ", or {brief(@family.limit(deductible))} with the higher deductible"
  } else {
    ""
  }

  "No. {@family.house}, {@family.name}. Expected claims {brief(@family.claims())}. "
    + "Will pay up to {brief(@family.limit())}{higher_deductible}. "
    + "Offered {@offered(design)}. {@outcome()}"
}

fn Line.offered(self, design: Design) -> Text {
  match design.offers(@family).map(it => brief(it.premium)) {
    [yours] => "your {yours}"
    [yours, rivals] if design.higher_deductible is none => "your {yours} and the rival's {rivals}"
    [yours, higher_deductible] => "your {yours} and your discounted {higher_deductible}"
    [yours, higher_deductible, rivals] =>
      "your {yours}, your discounted {higher_deductible} and the rival's {rivals}"
    else => panic("there are one to three offers")
  }
}

fn Line.outcome(self) -> Text {
  if @policy is none { return "Uninsured." }
  if not @is_yours() { return "Pays the rival {brief(@premium())}." }
  if @policy?.is_matched == true {
    return "Pays you {brief(@premium())}. You matched the rival."
  }

  if @deductible() == 500 { return "Pays you {brief(@premium())}." }
  "Pays you {brief(@premium())} with the higher deductible, which cuts those claims to "
    + "{brief(@claims())}."
}

fn your_profit(lines: [Line]) -> Int {
  lines.filter(it => it.is_yours()).sum(it => it.premium() - it.claims())
}

fn your_sums(lines: [Line]) -> List<Text> {
  yours = lines.filter(it => it.is_yours())
  (premiums, claims) = (yours.sum(it => it.premium()), yours.sum(it => it.claims()))
  [exact(premiums), exact(claims), exact(your_profit(lines))]
}

fn set_up(tab: BrowserTab, settings: Settings) {
  read(tab, "bands")
  tab.click(css("#step-bands button", text: "One band"))
  for cut in settings.cuts { drag_across(tab, F64(cut), F64(cut)) }
  tab.type(css("#step-bands [aria-label='Your margin']"), "{settings.margin}")
  tab.type("The rival's margin", "{settings.rival_margin}")
  tab.click(css("#step-deductible button", text: brief(settings.deductible * 100)))
  tab.type("Discount", "{settings.discount}")
  if tab.is_checked("The rival is in town") != settings.keeps_rival {
    tab.click("The rival is in town")
  }
}

// `news` gives the end of a house's tooltip, from its number.
fn expect_chart(tab: BrowserTab, design: Design, lines: [Line], news: Map<Int, Text> = Map()) {
  prices = (design.cuts.sorted() + [48]).map(last => design.band_price(last))
  expect tab.texts(css(".price")) == prices.map(brief)
  expect sums(tab) == your_sums(lines)

  // Each house is drawn once, on the street of the policy that it holds, and says what it pays.
  lots = lines.map(it => {
    tip = it.tooltip(design) + (news.get(it.family.house) else "")
    ".lot.on-{it.street().0}[data-house='{it.family.house}'][data-tip=\"{tip}\"]"
  })

  expect (tab.count(css(".lot")), tab.count(css(lots.join(", ")))) == (48, 48)

  // Whoever goes without has a dot for each policy. A few will do, since each takes a while to
  // read.
  uninsured = lines.filter(it => it.policy is none).map(it => it.family)
  for family in uninsured[..min(uninsured.size, 2)] {
    dot = "{column(family.house)} .dot"
    expect drawn_cents(tab, "{dot}:not(.higher-deductible)") == family.limit()
    expect tab.count(css("{dot}.higher-deductible"))
      == if design.higher_deductible is none { 0 } else { 1 }
    if design.higher_deductible is some((deductible, _)) {
      expect drawn_cents(tab, "{dot}.higher-deductible") == family.limit(deductible)
    }
  }
}

fn drawn_cents(tab: BrowserTab, dot: Str) -> Int? {
  drawn_dollars(tab, dot, "bottom").replace(".", "").to_int()
}

fn expect_ending(tab: BrowserTab, label: Str, lines: [Line]) {
  tab.click(css(".ledger button", text: label))
  expect tab.texts(css(".ledger tbody tr")) == lines.map(it => it.in_ledger())
  expect tab.texts(css(".ledger .sums dd")) == your_sums(lines)

  less = lines.count(it => it.policy is some(held) and held.premium < 80_000)
  same = lines.count(it => it.premium() == 80_000)
  more = lines.count(it => it.premium() > 80_000)
  uninsured = lines.count(it => it.policy is none)
  customers = lines.count(it => it.is_yours())
  expect tab.texts(css(".comparison tbody tr")).filter(row => row.starts_with(label))
    == ["{label} {less} {same} {more} {uninsured} {customers} {your_sums(lines)[2]}"]
}

// This goes by the table's own headings and figures, and not by the model.
fn expect_nobody_lost(tab: BrowserTab) {
  headings = tab.texts(css(".comparison thead th"))
  var totals = [0; 5]
  for i, cell in tab.texts(css(".comparison tbody tr > *")) {
    heading = headings[i % headings.size]
    if heading.starts_with("Pay ") or heading == "Uninsured" {
      totals[i / headings.size] += cell.to_int() else panic("that's a count")
    }
  }

  expect totals == [48; 5]
}

fn expect_takings(tab: BrowserTab, before: [Line], after: [Line]) {
  theirs = after.filter(it => it.policy?.is_rivals == true)
  (was, now) = (brief(your_profit(before)), brief(your_profit(after)))
  expect tab.texts(css(".takings")) == [
    "It signs up {theirs.size.with_noun("household", "households")} and makes "
      + "{brief(theirs.sum(it => it.premium() - it.claims()))}. Your profit "
      + if was == now { "stays at {now}." } else { "goes from {was} to {now}." },
  ]
}

fn expect_effect_of_deductible(tab: BrowserTab, before: [Line], after: [Line]) {
  change = your_profit(after) - your_profit(before)
  sentence = if change > 0 {
    "You're {brief(change)} better off."
  } else if change < 0 {
    "You're {brief(-change)} worse off."
  } else {
    "Your profit doesn't change."
  }

  expect tab.texts(css(".uptake strong")) == [sentence]
}

// One tab goes through all the settings, so a figure that's left over from the last is caught.
fn expect_markets(all_settings: [Settings]) {
  tab = open_tab("/")
  tab.click(css(".ledger th button", text: "No."))
  for settings in all_settings {
    set_up(tab, settings)
    expect_nobody_lost(tab)
    alone = Design { cuts: settings.cuts, margin: settings.margin }
    with_rival = Design { ..alone, rival_margin: settings.rival_margin }
    before = if settings.keeps_rival { with_rival } else { alone }
    higher_deductible = Design {
      ..before,
      higher_deductible: (settings.deductible, settings.discount),
    }

    for (label, design) in [
      ("Bands", alone),
      ("Rival", with_rival),
      ("Deductible", higher_deductible),
    ] {
      lines = lines_of(design)
      read(tab, label.lower_ascii())
      expect_chart(tab, design, lines)
      expect_ending(tab, label, lines)
    }

    expect_takings(tab, lines_of(alone), lines_of(with_rival))
    expect_effect_of_deductible(tab, lines_of(before), lines_of(higher_deductible))
  }
}

test "the page agrees with the plain model at the ends of each control" {
  set_time_limit(120s)
  expect_markets([
    Settings { cuts: [], margin: 0, rival_margin: 30, deductible: 6_000, discount: 60 },
    Settings { cuts: [], margin: 30, rival_margin: 0, deductible: 2_000, discount: 0 },
    Settings {
      cuts: [1, 2, 3, 46, 47],
      margin: 0,
      rival_margin: 0,
      deductible: 4_000,
      discount: 1,
    },
    // No. 4 is quoted $253 by you and by the rival, and a tie is yours.
    Settings { cuts: [3, 4], margin: 0, rival_margin: 0, deductible: 6_000, discount: 0 },
  ])
}

test "the page agrees with the plain model when a band costs exactly the old levy" {
  set_time_limit(120s)
  expect_markets([
    Settings { cuts: [44], margin: 24, rival_margin: 15, deductible: 4_000, discount: 10 },
  ])
}

test "the page agrees with the plain model on markets drawn at random" {
  set_time_limit(120s)
  var rng = random.new(48)
  var drawn = List<Settings>()
  for round in 0..5 {
    var places = List.filled_by(47, i => Int(i) + 1)
    rng.shuffle(edit places)
    drawn.push(Settings {
      cuts: places[..round + 1],
      margin: rng.below(31),
      rival_margin: rng.below(31),
      deductible: 2_000 * (round % 3 + 1),
      discount: rng.below(61),
      keeps_rival: round % 2 == 1,
    })
  }

  expect_markets(drawn)
}

fn expect_year(tab: BrowserTab, last: Reviewed, year: Reviewed) {
  var news = Map<Int, Text>()
  var waterfall: List<Text> = ["Plan ({last.customers}) {exact(year.plan)}"]
  for (label, (houses, amount), deed) in [
    ("Leavers", year.leavers, "left you"),
    ("Joiners", year.joiners, "joined you"),
    ("Switchers", year.switchers, "switched policies"),
  ] {
    for house in houses { news[house] = " Has just {deed}." }
    waterfall.push("{label} ({houses.size}) {exact(amount)}")
  }

  expect_chart(tab, year.design, lines_of(year.design), news: news)
  if year.design.is_matching {
    count = lines_of(year.design).count(it => it.policy?.is_matched == true)
    who = if count == 0 {
      "nobody"
    } else {
      "the rival for {count.with_noun("household", "households")}"
    }

    expect tab.has_text(
      css(".matches"),
      "You matched {who} in year {year.design.changes.size + 1}.",
    )
  }

  expect tab.texts(css(".waterfall li"))
    == waterfall + ["Outcome ({year.customers}) {exact(year.profit)}"]
}

fn in_table(year: Reviewed) -> Text {
  number = year.design.changes.size + 1
  plan = if number == 1 { "None" } else { exact(year.plan) }
  "{number} {year.customers} {year.departures()} {year.uninsured} "
    + "{year.break_even().map(exact) else "None"} {plan} {exact(year.profit)}"
}

test "the rate review agrees with the plain model on changes drawn at random" {
  set_time_limit(120s)
  settings = each(
    Settings {
      cuts: [8, 17, 26, 37, 40],
      margin: 7,
      rival_margin: 25,
      deductible: 2_000,
      discount: 14,
    },
    Settings {
      cuts: [30, 46],
      margin: 20,
      rival_margin: 0,
      deductible: 6_000,
      discount: 50,
      keeps_rival: false,
    },
    Settings {
      cuts: [14, 29, 35, 41, 45],
      margin: 3,
      rival_margin: 18,
      deductible: 2_000,
      discount: 16,
      is_matching: true,
    },
  )

  var rng = random.new(7)
  design = Design {
    cuts: settings.cuts,
    margin: settings.margin,
    rival_margin: if settings.keeps_rival { settings.rival_margin } else { none },
    higher_deductible: (settings.deductible, settings.discount),
    changes: List.filled_by(
      4,
      _ => List.filled_by(settings.cuts.size + 1, _ => Int(rng.below(51)) - 20),
    ),
    is_matching: settings.is_matching,
  }

  tab = open_tab("/")
  tab.click(css(".ledger th button", text: "No."))
  set_up(tab, settings)
  if settings.is_matching { tab.click("Match the rival at renewal") }
  years = [1, 2, 3, 4, 5].map(number => design.in_year(number))
  for i, changes in design.changes {
    set_changes(tab, i + 2, changes)
    expect_year(tab, years[i], years[i + 1])
  }

  expect tab.texts(css(".five-years tbody tr")) == years.map(in_table)
  expect tab.texts(css(".five-years .amount")) == [exact(years.sum(it => it.profit))]
  expect tab.count(css(".spiral")) == if model.spiral_in(years) is none { 0 } else { 1 }
  expect_ending(tab, "Rate review", lines_of(design))
  expect lines_of(design).any(it => it.policy?.is_matched == true) == settings.is_matching
  expect_nobody_lost(tab)
}
