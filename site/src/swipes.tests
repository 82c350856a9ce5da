import test_tabs { BrowserTab, css, wait }
import ./helpers { clover, move_to, on_screen, open_phone, open_valley, stroke, swipe, text_of }
import ./picture/point { Point }
import ./picture/stage { Stage }
import ./rules/fixtures { duchess, known_valley }

with test_tabs

test "on a phone, a quick swipe scrolls the slate and sketches nothing" {
  tab = open_phone()
  left = tab.bounding_box(css("canvas")).x
  _ = swipe(tab, Point(1020.0, 580.0), Point(350.0, 580.0))
  expect tab.bounding_box(css("canvas")).x < left - 100.0
  expect clover(tab) == "6 : 8"
}

test "on a phone, a swipe that starts on a goat leaves its working up" {
  tab = open_phone()
  tab.click("Duchess")
  flank = Stage(known_valley()).poses[duchess].middle()
  _ = swipe(tab, flank, flank + Point(200.0, 0.0))
  expect text_of(tab, ".working h2") == "Duchess is dainty"
}

// The corner of the window that's furthest from a point, in the slate's units.
fn far_corner(tab: BrowserTab, from: Point, window: Point) -> Point {
  // This scrolls the point into view, as putting a finger on it would.
  move_to(tab, from)
  (canvas, start) = (tab.bounding_box(css("canvas")), on_screen(tab, from))
  Point(
    (if canvas.x + start.x < window.x / 2.0 { window.x } else { 0.0 }) - canvas.x,
    (if canvas.y + start.y < window.y / 2.0 { window.y } else { 0.0 }) - canvas.y,
  ) * (1400.0 / canvas.width)
}

// All that the notes say, once any cloud has had time to swell the river.
fn outcome(tab: BrowserTab) -> Text {
  tab.press("3")
  wait(1s)
  tab.press("p")
  text_of(tab, "aside")
}

test "on a phone, whatever a finger starts on, a swipe changes nothing and a tap does" {
  set_time_limit(120s)
  stage = Stage(known_valley())
  from = each(
    Point(700.0, 200.0),
    Point(1020.0, 580.0),
    stage.poses[duchess].middle(),
    stage.stone(130).at,
  )
  untouched = outcome(open_phone())

  swiped = open_phone()
  notes = text_of(swiped, "aside")
  for (width, height) in [(390, 800), (800, 390)] {
    swiped.resize(width, height)

    // A longer swipe is a quicker one.
    for share in [0.15, 0.95] {
      corner = far_corner(swiped, from, Point(F64(width), F64(height)))
      _ = swipe(swiped, from, from.toward(corner, share))
      expect text_of(swiped, "aside") == notes
    }
  }

  expect outcome(swiped) == untouched

  tapped = open_phone()
  _ = swipe(tapped, from, from)
  expect outcome(tapped) != untouched
}

test "a drag that can't scroll draws, be it a finger on a large screen or a mouse on a small one" {
  (from, to) = (Point(1020.0, 580.0), Point(900.0, 580.0))
  large = open_valley()
  _ = swipe(large, from, to)
  expect clover(large) == "6 : 26"
  small = open_valley(width: 390, height: 800)
  stroke(small, from, to)
  expect clover(small) == "6 : 26"
}

// In valley 11 there's nothing but grass from one of these up to the other.
const low = Point(1300.0, 610.0)
const high = Point(1300.0, 450.0)

test "on a small tablet held sideways, a swipe scrolls, while a tap or a mouse's drag draws" {
  tab = open_valley(seed: 11, width: 960, height: each(530, 600), has_touch_screen: true)
  expect swipe(tab, low, high).y < 0.0 and clover(tab) == "1 : 7"
  _ = swipe(tab, low, low)
  expect clover(tab) == "1 : 13"
  stroke(tab, low, high)
  expect clover(tab) == "1 : 31"
}

test "on a tablet that shows the slate and its buttons, the same swipe draws" {
  (width, height) = each((1024, 600), (768, 1024))
  tab = open_valley(seed: 11, width: width, height: height, has_touch_screen: true)
  expect swipe(tab, low, high).y == 0.0 and clover(tab) == "1 : 25"
}

test "on any touch screen, however it's turned, a swipe draws if all fits, and otherwise scrolls" {
  set_time_limit(300s)
  width = each(700, 850, 960, 961, 1280)
  tab = open_valley(seed: 11, width: width, height: 1200, has_touch_screen: true)
  for height in [400, 520, 740, 560, 900, 660] {
    tab.resize(width, height)
    tab.scroll_by(css("h1"), 0.0, -5000.0)
    wait(250ms)
    fits =
      tab.bounding_boxes(css("canvas, .tray button")).all(box => box.y + box.height <= F64(height))
    before = clover(tab)
    expect (swipe(tab, low, high).y < 0.0) == not fits
    expect (clover(tab) != before) == fits
  }
}

test "on a tall screen, a swipe scrolls just where the slate is wider than its frame" {
  (width, patches) = each((640, "1 : 7"), (641, "1 : 25"))
  tab = open_valley(seed: 11, width: width, height: 1200, has_touch_screen: true)
  expect tab.overflows_horizontally(css(".slate")) == (width == 640)
  _ = swipe(tab, low, high)
  expect clover(tab) == patches
}
