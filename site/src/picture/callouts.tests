import test_tabs
import ../helpers { Mirror }
import ./pixels { has_digits, zoom_in }

test "wherever a stone is, its tag is beside it and on the slate" (x: u16, y: u16) {
  stone = Point(F64(x % 1401), F64(y % 901))
  origin = tag_origin(stone)
  expect origin.x + 146.0 < layout.width and origin.y - 48.0 > 0.0
  expect origin == stone or stone.x > 1250.0 or stone.y < 52.0
  expect origin.distance_to(stone) < 160.0
}

test "a stone's tag can be read at the far end of a long queue" with test_tabs {
  set_time_limit(120s)
  var page = Mirror(17)
  page.gallop(53)
  page.tab.click("Stones")
  page.tab.type("Stone number", "15")
  zoom_in(page.tab)
  stone = page.stage.stone(15).at
  expect stone.x > 1290.0 and has_digits(page.tab, "No. 15", Point(1348.0, stone.y - 22.0), 1.1)
}
