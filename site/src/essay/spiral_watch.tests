// Rule 3 as the reader sees it, at every premium that she can pick.
import test_tabs { BrowserTab, css, open_tab }
import ../helpers { point_in_plot, read }
import ../model { Year, brief, exact }

with test_tabs

// The renewal at which a spiral is declared. The test checks these against the plain model too.
table declared_from(premium: Int) -> Int? {
  600..=680 => 5
  690..=770 => 3
  780..=790 => 4
  800..=850 => 3
  else      => none
}

fn both_rose_in(years: [Year], number: Int) -> Bool {
  years[number].departures > years[number - 1].departures
    and years[number].break_even() > years[number - 1].break_even()
}

fn first_spiral(years: [Year]) -> Int? {
  for number in 3..years.size {
    if both_rose_in(years, number - 1) and both_rose_in(years, number) { return number }
  }

  none
}

fn measure(label: Str, was: Int, now: Int, write: fn(Int) -> Text) -> Text {
  "{label} {write(was)} → {write(now)} {if now > was { "▲ Rose" } else { "Didn't rise" }}"
}

fn expect_renewals(tab: BrowserTab, years: [Year]) {
  declared = first_spiral(years) else years.size
  var measures = List<Text>(), findings = List<Text>(), rows = List<Text>()
  for number in 1..years.size {
    (was, now) = (years[number - 1], years[number])
    if number == 1 {
      measures += ["Departures {now.departures}", "Break-even {brief(now.break_even())}"]
    } else {
      measures.push(measure("Departures", was.departures, now.departures, count => "{count}"))
      measures.push(measure("Break-even", was.break_even(), now.break_even(), brief))
    }

    findings.push(
      if number == 1 {
        "This is the starting point. A spiral takes both rising from here, twice running."
      } else if number == declared {
        "Both have risen twice running. This is a spiral."
      } else if number > declared {
        "The spiral was declared at renewal {declared}."
      } else if both_rose_in(years, number) {
        "Both rose, but once isn't a spiral."
      } else {
        "No spiral: that takes both rising, twice running."
      }
    )

    rows.push(
      "{number} {exact(now.premium)} {now.departures} {exact(now.break_even())} {exact(now.profit())}"
    )
  }

  expect tab.texts(css(".measure")) == measures
  expect tab.texts(css(".finding")) == findings
  expect tab.texts(css("#step-verdict tbody tr")) == rows
}

fn expect_verdict(tab: BrowserTab, years: [Year]) {
  (title, reason, button, marked) = if first_spiral(years) is some(number) {
    (
      "That was a spiral",
      "By renewal {number}, each price rise was causing the next.",
      "Try another premium",
      ["3 · Renewal {number}"].list(),
    )
  } else {
    (
      "A stampede, but not a spiral",
      "So many left so early that departures never rose twice running. The ending is no better.",
      "See a spiral, starting from $800",
      List<Text>(),
    )
  }

  lost = brief(-years[1..].sum(it => it.profit()))
  uninsured = years.sum(it => it.departures)
  expect tab.texts(css("#step-verdict :is(h2, .passage > p:not(.chapter), .passage > button)")) == [
    title,
    "{reason} You lost {lost} on the way, and {uninsured} of the 48 households are uninsured. "
      + "Actuaries call the cause adverse selection.",
    button,
  ]

  expect tab.texts(css(".passage:has(.declared) > .chapter")) == marked
}

test "at each of the 81 premiums, the page says spiral just when the rule is met, with its figures" {
  set_time_limit(120s)
  tab = open_tab("/")
  for premium in 600..=1_400 by 10 {
    years = model.years(premium * 100)
    expect first_spiral(years) == declared_from(premium)
    tab.type("Your premium", "{premium}")
    expect_renewals(tab, years)
    expect_verdict(tab, years)
  }
}

test "those are the only premiums, whether she slides or drags" {
  tab = open_tab("/")
  expect ["min", "max", "step"].map(name => tab.attribute("Your premium", name) else "")
    == ["600", "1400", "10"]

  read(tab, "premium")
  for (height, premium) in [(100.0, "$600"), (921.0, "$920"), (929.0, "$930"), (3000.0, "$1,400")] {
    point_in_plot(tab, 10.0, height)
    tab.pointer_down()
    tab.pointer_up()
    expect tab.texts(css("#step-premium .slider b")) == [premium]
  }
}
