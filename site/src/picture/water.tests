import test_tabs { wait }
import ../helpers { color_near, open_valley, text_of }

test "the river is drawn blue in summer, and pale with ice in winter" with test_tabs {
  tab = open_valley()
  wait(1s)
  summer = color_near(tab, Point(880.0, 892.0))
  expect summer.b > summer.r + 20
  tab.click("Gallop")
  wait(8s)
  expect text_of(tab, ".date") == "Year 2, winter, day 1 of 2"
  expect color_near(tab, Point(880.0, 892.0)).r > summer.r + 30
}
