import test_tabs { css, wait }
import ./helpers {
  Mirror, clover, color_near, move_to, on_screen, open_valley, stroke, text_of, touch,
}
import ./picture/stage { Stage }
import ./rules/fixtures { gruff, known_valley }

with test_tabs

const west_meadow = Point(40.0, 885.0)
const east_meadow = Point(1370.0, 885.0)

test "a touch sketches one patch, a stroke sketches a row, and a lifted pointer nothing" {
  tab = open_valley()
  touch(tab, east_meadow)
  expect clover(tab) == "6 : 14"
  stroke(tab, west_meadow, west_meadow + Point(180.0, 0.0))
  expect clover(tab) == "30 : 14"
  move_to(tab, west_meadow)
  expect clover(tab) == "30 : 14"
}

test "clover doesn't grow in the river, nor from a stroke that began in the sky" {
  tab = open_valley()
  touch(tab, Point(880.0, 892.0))
  stroke(tab, Point(100.0, 400.0), west_meadow)
  expect clover(tab) == "6 : 8"
}

test "two fingers each leave a mark, and one that's interrupted leaves none" {
  tab = open_valley()
  (west, east) = (on_screen(tab, west_meadow), on_screen(tab, east_meadow))
  tab.finger_down(css("canvas"), west.x, west.y)
  tab.cancel_touch()
  expect clover(tab) == "6 : 8"
  tab.finger_down(css("canvas"), west.x, west.y)
  tab.finger_down(css("canvas"), east.x, east.y, finger: 2)
  tab.finger_up()
  tab.finger_up(finger: 2)
  expect clover(tab) == "12 : 14"
}

test "a stroke that starts on the grass beside a goat sketches a row" {
  tab = open_valley()
  grass = Stage(known_valley()).poses[gruff].middle() - Point(55.0, 0.0)
  stroke(tab, grass, grass - Point(180.0, 0.0))
  expect clover(tab) == "30 : 8"
}

test "a smudged cloud shows at once, even in a pause, and its rain deepens the ford" {
  tab = open_valley()
  clear = color_near(tab, Point(800.0, 200.0))
  stroke(tab, Point(500.0, 200.0), Point(1390.0, 200.0))
  expect color_near(tab, Point(800.0, 200.0)).r > clear.r + 15
  expect text_of(tab, ".ford dd") == "6 deep"
  tab.click("Play")
  wait(8s)

  // By now 66 stones are out of the ford, which makes it 3 + 4 deep. The rain adds the full 9.
  expect text_of(tab, ".census .in-river") == "river 234" and text_of(tab, ".ford dd") == "16 deep"
}

test "the 49th tap in the sky rubs out the first one's puff" {
  set_time_limit(120s)
  (tab, west, east) = (open_valley(), Point(140.0, 150.0), Point(1260.0, 150.0))
  (clear_west, clear_east) = (color_near(tab, west), color_near(tab, east))
  touch(tab, west)
  for _ in 0..47 { touch(tab, east) }
  expect color_near(tab, west).r > clear_west.r + 15 and color_near(tab, east).r > clear_east.r + 15
  touch(tab, east)
  expect color_near(tab, west) == clear_west
}

test "a tap on a thought bubble goes through it, and its goat is still watched" {
  var page = Mirror(11)
  page.watch(gruff)
  on_bubble = Point(970.0, 585.0)
  expect page.bubble().distance_to(on_bubble) < 60.0 and clover(page.tab) == "1 : 7"
  touch(page.tab, on_bubble)
  expect clover(page.tab) == "1 : 13" and text_of(page.tab, ".working h2") == "Gruff is sensible"
}
