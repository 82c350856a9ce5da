import test_tabs { BrowserTab, css, open_blank_tab, wait }

with test_tabs

// Opens a known valley. Asking for reduced motion has it start paused.
fn open_valley() -> BrowserTab {
  tab = open_blank_tab()
  tab.set_reduced_motion(true)
  tab.set_frame_rate(4)
  tab.visit("/?valley=2")
  tab
}

fn text_of(tab: BrowserTab, selector: Str) -> Text { tab.texts(css(selector)).join("|") }

test "the days pass at the chosen pace, and not at all in a pause" {
  tab = open_valley()
  wait(12s)
  expect text_of(tab, ".date") == "Year 2, summer, day 2 of 3"
  tab.click("Play")
  wait(9s)
  expect text_of(tab, ".date") == "Year 2, summer, day 2 of 3"
  wait(1s)
  expect text_of(tab, ".date") == "Year 2, summer, night 2 of 3"
  tab.click("Trot")
  wait(3s)
  expect text_of(tab, ".date") == "Year 2, summer, day 3 of 3"
  tab.click("Pause")
  wait(5s)
  expect text_of(tab, ".date") == "Year 2, summer, day 3 of 3"
  tab.click("Gallop")
  wait(4s)
  expect text_of(tab, ".date") == "Year 2, autumn, day 2 of 2"
}
