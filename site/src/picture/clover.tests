import test_tabs
import ../helpers { color_near, open_valley, touch }

test "clover is drawn where it's sketched" with test_tabs {
  tab = open_valley()
  bare = color_near(tab, Point(150.0, 686.0))
  touch(tab, Point(150.0, 700.0))
  expect color_near(tab, Point(150.0, 686.0)).g > bare.g + 50
}
