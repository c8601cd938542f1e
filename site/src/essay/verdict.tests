import test_tabs { css, open_tab, wait }
import ../helpers { read, style_number }
import ../rules/money { Usd }
import ../rules/spiral

with test_tabs

test "a spiral is declared at the second rise running, and not before" {
  tab = open_tab("/")
  expect tab.texts(css("#step-renewal-1 .measure")) == ["Departures 6", "Break-even $861.82"]
  expect tab.texts(css("#step-renewal-2 .measure"))
    == ["Departures 6 → 9 ▲ Rose", "Break-even $861.82 → $1,009.53 ▲ Rose"]
  expect tab.texts(css("#step-renewal-3 .measure"))
    == ["Departures 9 → 16 ▲ Rose", "Break-even $1,009.53 → $1,499.88 ▲ Rose"]

  expect tab.texts(css("#step-renewal-4 .measure"))[0] == "Departures 16 → 7 Didn't rise"
  expect tab.texts(css(".finding"))[..4] == [
    "This is the starting point. A spiral takes both rising from here, twice running.",
    "Both rose, but once isn't a spiral.",
    "Both have risen twice running. This is a spiral.",
    "The spiral was declared at renewal 3.",
  ]

  expect tab.texts(css("#step-verdict h2")) == ["That was a spiral"]
  expect tab.has_text(css("#step-verdict"), "By renewal 3, ")
  expect tab.has_text(css("#step-verdict"), "You lost $21,628.05 on the way, and 42 of the 48")
}

test "one rise after the first renewal isn't a spiral" {
  tab = open_tab("/")
  tab.type("Your premium", "860")
  expect tab.texts(css("#step-verdict td:nth-child(3)")) == ["15", "16", "7", "4", "0"]
  expect tab.texts(css("#step-verdict h2")) == ["A stampede, but not a spiral"]
  expect tab.count(css(".declared")) == 0
}

test "a dip in departures puts off the declaration" {
  tab = open_tab("/")
  tab.type("Your premium", "600")  // Departures then go 0, 5, 2, 8, 16.
  expect tab.texts(css(".finding"))[..5] == [
    "This is the starting point. A spiral takes both rising from here, twice running.",
    "Both rose, but once isn't a spiral.",
    "No spiral: that takes both rising, twice running.",
    "Both rose, but once isn't a spiral.",
    "Both have risen twice running. This is a spiral.",
  ]
}

test "a stampede isn't called a spiral, and the reader is offered one that is" {
  tab = open_tab("/")
  tab.type("Your premium", "1400")
  read(tab, "verdict")
  expect tab.count(css(".declared")) == 0
  expect tab.texts(css("#step-verdict h2")) == ["A stampede, but not a spiral"]
  expect tab.texts(css("#step-verdict tbody tr")) == [
    "1 $1,400.00 36 $1,753.56 −$4,242.70",
    "2 $1,753.56 4 $2,047.58 −$2,352.12",
    "3 $2,047.58 2 $2,208.00 −$962.52",
    "4 $2,208.00 0 $2,208.00 $0.00",
  ]

  tab.click("See a spiral, starting from $800")
  wait(1s)
  expect tab.texts(css(".current h2")) == ["6 households walk away"]
  expect tab.count(css(".declared")) == 1
}

test "the small charts show the renewals so far, and keep the rest back" {
  tab = open_tab("/")
  read(tab, "renewal-2")
  expect tab.texts(css(".trend p"))
    == ["Departures 9", "Break-even price $1,009.53", "Expected loss $4,874.29"]
  for (trend, renewal, percent) in [(1, 1, "37.5"), (1, 3, "0.0"), (2, 2, "45.7"), (3, 2, "58.5")] {
    bar = ".trend:nth-child({trend}) li:nth-child({renewal}) i"
    expect style_number(tab, bar, "height").to_fixed(1) == percent
  }
}

// The verdict without a spiral says that many left early, so that has to be true of any premium.
test "whenever there's no spiral, departures peak and most of the town has left by renewal 2" {
  for premium in one_price.lowest..=one_price.highest by one_price.notch {
    readings = spiral.readings(renewals.play_out(town.households, Usd(premium)))
    if spiral.declared_at(readings) is none {
      peak = readings[if premium <= 920 { 1 } else { 0 }]
      expect readings.all(it => it.departures <= peak.departures)
      expect readings[..2].sum(it => it.departures) > town.size / 2
    }
  }
}

test "with or without a spiral, the ending is no better, as the text says" {
  for premium in one_price.lowest..=one_price.highest by one_price.notch {
    history = renewals.play_out(town.households, Usd(premium))
    last = history[history.size - 1]
    expect (last.premium, last.book.policies) == (2_208, 6)
  }
}
