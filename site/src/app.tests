import test_tabs { BrowserTab, css, wait }
import ./helpers { color_near, on_screen, open_phone, open_valley, text_of }
import ./picture/point { Point }
import ./picture/stage { Stage }
import ./rules/fixtures { gruff, known_valley }
import ./rules/land { Bank }

with test_tabs

test "the days pass at the chosen pace, and not at all in a pause" {
  set_time_limit(120s)
  tab = open_valley()
  wait(12s)
  expect text_of(tab, ".date") == "Year 2, summer, day 2 of 3"
  tab.click("Play")
  wait(9s)
  expect text_of(tab, ".date") == "Year 2, summer, day 2 of 3"
  wait(1s)
  expect text_of(tab, ".date") == "Year 2, summer, night 2 of 3"
  tab.click("Trot")
  wait(3s)
  expect text_of(tab, ".date") == "Year 2, summer, day 3 of 3"
  tab.click("Pause")
  wait(5s)
  expect text_of(tab, ".date") == "Year 2, summer, day 3 of 3"
  tab.click("Gallop")
  wait(4s)
  expect text_of(tab, ".date") == "Year 2, autumn, day 2 of 2"
}

test "the keys work the tray, except while a stone's number is being typed" {
  set_time_limit(120s)
  tab = open_valley()
  tab.press("e")
  expect text_of(tab, ".clover dd") == "6 : 14"
  tab.press("3")
  wait(18s)
  tab.press("p")
  expect text_of(tab, ".date") == "Year 3, summer, day 2 of 3"
  tab.click("Stones")
  tab.type("Stone number", "123")
  expect tab.is_visible("Play")
}

test "Q or Rain west puts four puffs over the west bank, and R or Rain east over the east" {
  set_time_limit(120s)
  (key, bank) = each(("q", Bank.west), ("r", Bank.east))
  var valley = known_valley(seed: 11)
  valley.aim_cloud(bank)
  puffs = valley.weather.puffs
    .filter(puff => puff.origin == :aimed(bank))
    .map(puff => Point(1400.0 * puff.across, 500.0 * puff.down))
  expect puffs.size == 4 and puffs.all(puff => (puff.x < 700.0) == (bank == :west))

  tab = open_valley(seed: 11)
  clear = puffs.map(puff => color_near(tab, puff))
  if each(true, false) { tab.press(key) } else { tab.click("Rain {bank.name}") }
  for i, puff in puffs { expect color_near(tab, puff).r > clear[i].r + 15 }
}

test "the tray's buttons are whole and on the screen, on a phone and on a laptop" {
  set_time_limit(120s)
  tab = open_valley(seed: 11)
  for (width, height) in [(390, 800), (1366, 660), (1440, 900)] {
    tab.resize(width, height)
    for label in ["Play", "Gallop", "Rain west", "Rain east", "Clover west", "Clover east"] {
      box = tab.bounding_box(label)
      expect box.x >= 0.0 and box.x + box.width <= F64(width) and box.y + box.height <= F64(height)
      expect not tab.overflows_horizontally(label)
    }
  }
}

test "no control starts the toll over, or moves a stone or a goat" {
  tab = open_valley()
  tab.click("Biscuit")
  tab.click("Gallop")
  wait(2s)
  tab.click("Pause")
  expect text_of(tab, ".toll dd") != "9"
  figures = ".date, .toll dd, .ford dd, .census, .working"
  before = text_of(tab, figures)
  for control in [
    "Rain west", "Rain east", "Clover west", "Clover east", "Trolls", "Stones", "Goats",
  ] {
    tab.click(control)
  }

  for pace in ["Play", "Amble", "Trot", "Gallop"] {
    tab.click(pace)
    tab.click("Pause")
  }

  expect text_of(tab, figures) == before
}

test "on a phone the page fits, and the slate scrolls to its middle and then to a chosen goat" {
  tab = open_phone()
  expect not tab.overflows_horizontally(css("html"))
  canvas = tab.bounding_box(css("canvas"))
  expect (canvas.x + canvas.width / 2.0).is_near(195.0, 2.0)
  feet = on_screen(tab, Stage(known_valley()).poses[gruff].feet)
  expect canvas.x + feet.x < 60.0
  tab.click("Gruff")
  expect (tab.bounding_box(css("canvas")).x + feet.x).is_near(195.0, 2.0)
}

// How many pixels of the slate are out of sight on one side.
fn hidden(tab: BrowserTab, side: Bank) -> F64 {
  (canvas, frame) = (tab.bounding_box(css("canvas")), tab.bounding_box(css(".slate")))
  if side == :west { frame.x - canvas.x } else { canvas.x + canvas.width - frame.x - frame.width }
}

fn notes_at_night(tab: BrowserTab) -> Text {
  tab.press("3")
  wait(1250ms)
  tab.press("p")
  expect text_of(tab, ".date") == "Year 2, summer, night 2 of 3"
  text_of(tab, "aside")
}

test "on a phone, tapping the west mark shows the troll and its sums, and draws nothing" {
  set_time_limit(120s)
  untouched = notes_at_night(open_phone(seed: 11))
  tab = open_phone(seed: 11)
  expect tab.is_visible("Scroll west") and tab.is_visible("Scroll east")
  under_mark = color_near(tab, Point(365.0, 385.0))
  tab.tap("Scroll west")
  wait(250ms)
  expect hidden(tab, :west) == 0.0
  expect not tab.is_visible("Scroll west") and tab.is_visible("Scroll east")

  expect color_near(tab, Point(365.0, 385.0)) == under_mark
  expect notes_at_night(tab) == untouched
  troll = color_near(tab, Point(165.0, 430.0))
  expect troll.g > troll.b + 15
  expect on_screen(tab, Point(430.0, 0.0)).x < tab.bounding_box(css(".slate")).width
}

fn expect_true_marks(tab: BrowserTab) {
  wait(250ms)
  for side in Bank.all {
    expect tab.is_visible("Scroll {side.name}") == (hidden(tab, side) >= 1.0)
  }
}

test "a side has a mark just when there's more slate beyond it, however that came about" {
  set_time_limit(120s)
  tab = open_valley(width: 390, height: 800)
  for (width, height) in [(320, 640), (800, 390), (390, 800), (1440, 900), (639, 800), (641, 800)] {
    tab.resize(width, height)
    expect_true_marks(tab)
    for distance in [20.0, 1000.0, -20.0, -1000.0] {
      tab.scroll_by(css(".slate"), distance, 0.0)
      expect_true_marks(tab)
    }

    tab.click("Duchess")
    expect_true_marks(tab)
  }
}

test "the keyboard works the marks, and can go on from one that has gone to the other" {
  set_time_limit(120s)
  tab = open_valley(width: 390, height: 800)
  tab.press_in("Scroll west", "enter")
  expect_true_marks(tab)
  expect hidden(tab, :west) == 0.0
  tab.press("tab")
  expect tab.is_focused("Scroll east")
  tab.press("space")
  expect_true_marks(tab)
  expect hidden(tab, :west) > 100.0 and hidden(tab, :east) > 100.0
  tab.press("enter")
  expect_true_marks(tab)
  expect hidden(tab, :east) < 1.0
  tab.press("tab")
  expect tab.is_focused("Scroll west")
}

test "nothing that a visitor does at random breaks the page" {
  set_time_limit(120s)
  tab = open_valley()
  tab.run_random_steps(40)
  expect text_of(tab, ".census").ends_with("= 300 stones")
}

test "holding P starts the days once, and another press stops them" {
  tab = open_valley(seed: 11)
  tab.key_down("p")
  for _ in 0..5 {
    tab.key_repeat("p")
    expect text_of(tab, ".pause") == "Pause"
  }

  tab.key_up("p")
  tab.press("p")
  expect text_of(tab, ".pause") == "Play"
}

test "holding E through two repeats sketches three patches" {
  tab = open_valley(seed: 11)
  tab.key_down("e")
  for _ in 0..2 { tab.key_repeat("e") }
  expect text_of(tab, ".clover dd") == "1 : 25"
}

test "the valley's story is the same whichever goats are watched" {
  set_time_limit(120s)
  (alone, watched) = (open_valley(seed: 10), open_valley(seed: 10))
  for tab in [alone, watched] {
    for name in ["Gruff", "Pip", "Biscuit"] {
      if tab == watched { tab.click(name) }
      tab.press("3")
      wait(2s)
      tab.press("p")
    }
  }

  for name in ["Duchess", "Gruff", "Pip", "Biscuit"] {
    for tab in [alone, watched] { tab.click(name) }
    expect text_of(watched, ".date, aside") == text_of(alone, ".date, aside")
  }
}
