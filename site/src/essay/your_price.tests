import test_tabs { css, open_tab }
import ../helpers { column, drawn_dollars, plot_point, point_in_plot, read, sums }

with test_tabs

test "the premium sets the line, each margin and the profit on paper" {
  tab = open_tab("/")
  read(tab, "premium")
  expect sums(tab) == ["$38,400.00", "$37,843.05", "$556.95"]

  tab.type("Your premium", "700")
  expect sums(tab) == ["$33,600.00", "$37,843.05", "−$4,243.05"]
  expect drawn_dollars(tab, ".price", "bottom") == "700.00"
  expect drawn_dollars(tab, "{column(1)} .margin:not(.loss)", "height") == "458.50"
  expect drawn_dollars(tab, "{column(48)} .margin.loss", "height") == "1987.55"
  expect drawn_dollars(tab, "{column(48)} .margin.loss", "bottom") == "700.00"
}

test "dragging the line sets the premium, within its range, until it's let go" {
  tab = open_tab("/")
  read(tab, "premium")
  point_in_plot(tab, 10.0, 1000.0)
  tab.pointer_down()
  expect tab.value("Your premium") == "1000"
  point_in_plot(tab, 10.0, 3000.0)
  tab.pointer_up()
  point_in_plot(tab, 10.0, 700.0)
  expect tab.value("Your premium") == "1400"
}

test "a finger that scrolls the page from the chart leaves the premium alone" {
  tab = open_tab("/")
  read(tab, "premium")
  (x, y) = plot_point(tab, 10.0, 2000.0)
  tab.finger_down(css(".plot"), x, y)
  tab.finger_move(css(".plot"), x, y - 60.0)
  tab.finger_up()
  expect tab.value("Your premium") == "800"
}
