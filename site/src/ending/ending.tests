import test_tabs { css, open_tab }
import ../helpers { drag_across, open_phone, read, set_all }

with test_tabs

test "the comparison follows the reader's choices" {
  tab = open_tab("/")
  expect tab.texts(css(".comparison tbody tr")) == [
    "One price 0 0 6 42 6 $0.00",
    "Bands 36 0 5 7 41 $1,448.65",
    "Rival 36 0 8 4 24 −$837.00",
    "Deductible 36 0 10 2 26 −$719.05",
    "Rate review 30 0 11 7 9 $246.75",
  ]

  read(tab, "rival")
  tab.type("The rival's margin", "25")
  expect tab.texts(css(".comparison tbody tr"))[2] == "Rival 36 0 7 5 29 −$454.30"
}

test "the comparison counts those who pay exactly the old levy" {
  tab = open_tab("/")
  read(tab, "bands")
  tab.click(css("#step-bands button", text: "One band"))
  drag_across(tab, 44.0, 44.0)
  tab.type(css("#step-bands [aria-label='Your margin']"), "24")
  expect tab.texts(css(".comparison tbody tr"))[1] == "Bands 0 38 0 10 38 $3,691.25"
  expect tab.texts(css(".comparison tbody tr"))[2].starts_with("Rival 30 14 0 4 ")
  expect tab.texts(css(".comparison thead th"))[1..5]
    == ["Pay less", "Pay the same", "Pay more", "Uninsured"]
}

test "a phone shows all of the comparison, whether it's held upright or on its side" {
  tab = open_phone(320, 568)
  for (width, height) in [
    (320, 568), (390, 800), (640, 360), (641, 360), (667, 375), (740, 360), (844, 390),
  ] {
    tab.resize(width, height)
    cells = tab.bounding_boxes(css(".comparison tbody tr > *"))
    expect cells.size == 5 * 7 and cells.all(it => it.x + it.width <= F64(width))
    expect not tab.overflows_horizontally(css("html, .comparison, .comparison td"))
  }
}

test "the ledger has each household once, and its last column adds up to the profit" {
  tab = open_tab("/")
  tab.click(css(".ledger th button", text: "No."))
  rows = tab.texts(css(".ledger tbody tr"))
  expect rows.size == 48
  expect rows[0] == "1 Abbott With the rival $771.50 $277.73 $241.50 –"
  expect rows[36] == "37 Pruitt Uninsured $1,000.00 – $1,109.75 –"
  expect rows[38]
    == "39 Ashby With you, on the higher deductible $1,100.00 $1,058.40 $905.60 $152.80"

  var total: Usd = 0
  for row in rows {
    last = row.cut_last(' ').1 else panic("a row has several cells")
    if last == "–" { continue }
    total += Usd.read(last.replace("$", "").replace("−", "-")) else panic("that's an amount")
  }

  expect total == -719.05
  expect tab.texts(css(".ledger .sums dd")) == ["$21,067.10", "$21,786.15", "−$719.05"]
}

test "the ledger follows the market that's picked, with your best customers first" {
  tab = open_tab("/")
  tab.click(css(".ledger button", text: "Bands"))
  rows = tab.texts(css(".ledger tbody tr"))
  expect rows[0] == "25 Petrov Insured with you $1,006.45 $777.00 $486.45 $290.55"
  expect rows[40] == "48 Marsh Insured with you $2,907.55 $2,429.00 $2,687.55 −$258.55"
}

test "the rate review is year 5 in the comparison and the ledger, whichever year is picked" {
  tab = open_tab("/")
  tab.click(css(".ledger button", text: "Rate review"))
  for year in 1..=5 {
    tab.click("Year {year}")
    expect tab.texts(css(".comparison tbody tr"))[4] == "Rate review 30 0 11 7 9 $246.75"
    expect tab.texts(css(".ledger .sums dd"))[2] == "$246.75"
  }

  // No. 42 pays 70% of $1,840, and is expected to claim 14.75% of $8,000.
  expect tab.texts(css(".ledger tbody tr"))[0]
    == "42 Sorensen With you, on the higher deductible $1,313.50 $1,288.00 $1,180.00 $108.00"

  // With no change in year 5, it's the same as year 4.
  set_all(tab, 5, 0)
  expect tab.texts(css(".comparison tbody tr"))[4].ends_with(" 6 14 $283.00")
}

test "the five markets' buttons and the ledger's largest loss fit each touch screen" {
  tab = open_phone(320, 568)
  tab.click(css("#step-deductible button", text: "One band"))
  for year in 2..=5 { set_all(tab, year, -20) }
  tab.click(css(".ledger button", text: "Rate review"))
  for (width, height) in [(320, 568), (390, 800), (640, 360), (900, 700), (1180, 820)] {
    tab.resize(width, height)
    expect not tab.overflows_horizontally(css("html, .controls, .markets, .markets button"))
  }
}
