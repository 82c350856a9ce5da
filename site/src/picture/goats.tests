import test_tabs
import ../helpers { Mirror, color_near, open_valley, text_of, touch }
import ../rules/fixtures { euclid, known_valley }
import ./layout
import ./pixels { zoom_in }
import ./stage { Stage }

test "goats are drawn in their own colors" with test_tabs {
  tab = open_valley()
  coat = color_near(tab, Stage(known_valley()).poses[euclid].middle())
  expect coat.r > 100 and coat.r > coat.b + 25
}

test "a swimmer is drawn in the river, and can be touched" with test_tabs {
  set_time_limit(120s)
  var page = Mirror(11)
  page.run_to(18_960)
  zoom_in(page.tab)
  swimmer = page.stage.poses[euclid]
  expect layout.spot_at(swimmer.feet) is none and swimmer.sunk > 0.0
  head = swimmer.feet + Point(27.0 * swimmer.facing, swimmer.sunk - 44.0) * swimmer.scale
  color = color_near(page.tab, head)
  expect color.r > color.b + 15
  touch(page.tab, head)
  expect text_of(page.tab, ".doing") == "Paid 24, and is swimming for it."
}
