import test_tabs { BrowserTab, TestColor, css, open_blank_tab, wait }
import ./picture/point { Point }

with test_tabs

// Opens a known valley. Asking for reduced motion has it start paused.
fn open_valley() -> BrowserTab {
  tab = open_blank_tab()
  tab.set_reduced_motion(true)
  tab.set_frame_rate(4)
  tab.visit("/?valley=2")
  tab
}

fn text_of(tab: BrowserTab, selector: Str) -> Text { tab.texts(css(selector)).join("|") }

test "the days pass at the chosen pace, and not at all in a pause" {
  tab = open_valley()
  wait(12s)
  expect text_of(tab, ".date") == "Year 2, summer, day 2 of 3"
  tab.click("Play")
  wait(9s)
  expect text_of(tab, ".date") == "Year 2, summer, day 2 of 3"
  wait(1s)
  expect text_of(tab, ".date") == "Year 2, summer, night 2 of 3"
  tab.click("Trot")
  wait(3s)
  expect text_of(tab, ".date") == "Year 2, summer, day 3 of 3"
  tab.click("Pause")
  wait(5s)
  expect text_of(tab, ".date") == "Year 2, summer, day 3 of 3"
  tab.click("Gallop")
  wait(4s)
  expect text_of(tab, ".date") == "Year 2, autumn, day 2 of 2"
}

// The average color of a small square of the slate, which evens out the grain.
fn color_near(tab: BrowserTab, point: Point) -> TestColor {
  scale = tab.bounding_box(css("canvas")).width / 1400.0
  colors = List.filled_by(9, i => {
    tab.color_at(css("canvas"), point.x * scale + F64(i % 3 - 1), point.y * scale + F64(i / 3 - 1))
  })

  TestColor {
    r: colors.sum(it => it.r) / 9,
    g: colors.sum(it => it.g) / 9,
    b: colors.sum(it => it.b) / 9,
  }
}

test "the river is drawn blue in summer, and pale with ice in winter" {
  tab = open_valley()
  wait(1s)
  summer = color_near(tab, Point(880.0, 892.0))
  expect summer.b > summer.r + 20
  tab.click("Gallop")
  wait(8s)
  expect text_of(tab, ".date") == "Year 2, winter, day 1 of 2"
  expect color_near(tab, Point(880.0, 892.0)).r > summer.r + 30
}
