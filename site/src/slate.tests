import test_tabs { BrowserTab, css, wait }
import ./helpers { color_near, on_screen, open_phone, open_valley, text_of }
import ./picture/point { Point }
import ./picture/stage { Stage }
import ./rules/fixtures { biscuit, gruff, known_valley }

with test_tabs

test "on a phone the page fits, and the slate scrolls to its middle and then to a chosen goat" {
  tab = open_phone()
  expect not tab.overflows_horizontally(css("html"))
  canvas = tab.bounding_box(css("canvas"))
  expect (canvas.x + canvas.width / 2.0).is_near(195.0, 2.0)
  feet = on_screen(tab, Stage(known_valley()).poses[gruff].feet)
  expect canvas.x + feet.x < 60.0
  tab.click("Gruff")
  expect (tab.bounding_box(css("canvas")).x + feet.x).is_near(195.0, 2.0)
}

test "it scrolls to that goat only once, and stays where it's put as the goat walks on" {
  tab = open_phone()
  tab.click("Biscuit")
  tab.scroll_by(css(".slate"), 1000.0, 0.0)
  left = tab.bounding_box(css("canvas")).x
  expect left + on_screen(tab, Stage(known_valley()).poses[biscuit].feet).x < 0.0
  tab.press("1")
  wait(1s)
  expect tab.bounding_box(css("canvas")).x == left
}

// How many pixels of the slate are out of sight on one side.
fn hidden(tab: BrowserTab, side: Bank) -> F64 {
  (canvas, frame) = (tab.bounding_box(css("canvas")), tab.bounding_box(css(".slate")))
  if side == :west { frame.x - canvas.x } else { canvas.x + canvas.width - frame.x - frame.width }
}

fn notes_at_night(tab: BrowserTab) -> Text {
  tab.press("3")
  wait(1250ms)
  tab.press("p")
  expect text_of(tab, ".date") == "Year 2, summer, night 2 of 3"
  text_of(tab, "aside")
}

test "on a phone, tapping the west mark shows the troll and its sums, and draws nothing" {
  set_time_limit(120s)
  untouched = notes_at_night(open_phone(seed: 11))
  tab = open_phone(seed: 11)
  expect tab.is_visible("Scroll west") and tab.is_visible("Scroll east")
  under_mark = color_near(tab, Point(365.0, 385.0))
  tab.tap("Scroll west")
  wait(250ms)
  expect hidden(tab, :west) == 0.0
  expect not tab.is_visible("Scroll west") and tab.is_visible("Scroll east")

  expect color_near(tab, Point(365.0, 385.0)) == under_mark
  expect notes_at_night(tab) == untouched
  troll = color_near(tab, Point(165.0, 430.0))
  expect troll.g > troll.b + 15
  expect on_screen(tab, Point(430.0, 0.0)).x < tab.bounding_box(css(".slate")).width
}

fn expect_true_marks(tab: BrowserTab) {
  wait(250ms)
  for side in Bank.all {
    expect tab.is_visible("Scroll {side.name}") == (hidden(tab, side) >= 1.0)
  }
}

test "a side has a mark just when there's more slate beyond it, however that came about" {
  set_time_limit(120s)
  tab = open_valley(width: 390, height: 800)
  for (width, height) in [(320, 640), (800, 390), (390, 800), (1440, 900), (639, 800), (641, 800)] {
    tab.resize(width, height)
    expect_true_marks(tab)
    for distance in [20.0, 1000.0, -20.0, -1000.0] {
      tab.scroll_by(css(".slate"), distance, 0.0)
      expect_true_marks(tab)
    }

    tab.click("Duchess")
    expect_true_marks(tab)
  }
}

test "the keyboard works the marks, and can go on from one that has gone to the other" {
  set_time_limit(120s)
  tab = open_valley(width: 390, height: 800)
  tab.press_in("Scroll west", "enter")
  expect_true_marks(tab)
  expect hidden(tab, :west) == 0.0
  tab.press("tab")
  expect tab.is_focused("Scroll east")
  tab.press("space")
  expect_true_marks(tab)
  expect hidden(tab, :west) > 100.0 and hidden(tab, :east) > 100.0
  tab.press("enter")
  expect_true_marks(tab)
  expect hidden(tab, :east) < 1.0
  tab.press("tab")
  expect tab.is_focused("Scroll west")
}
