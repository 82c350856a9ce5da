import test_tabs { BrowserTab, becomes_true, css, wait }
import ../helpers { Mirror, open_valley, play_one_tick, text_of, touch }
import ../picture/point { Point }
import ../picture/stage { Stage }
import ../rules/fixtures { euclid, farthing, known_valley, opening_tick }

with test_tabs

test "touching a goat shows its working, and touching it again puts that away" {
  tab = open_valley()
  flank = Stage(known_valley()).poses[farthing].middle()
  expect tab.has_text(css(".hints"), "Touch any goat")
  touch(tab, flank)
  expect text_of(tab, ".working h2") == "Farthing is stingy"
  expect text_of(tab, ".working dt") == "Hunger|More clover over there|Wish to cross|Price|Depth"
  expect text_of(tab, ".working dd") == "8 × 1 = 8|+ 3|= 11|10 stones × 3 = 30|5 hooves × 2 = 10"
  expect text_of(tab, ".decision") == "11 beats 10, so wade"
  expect text_of(tab, ".doing") == "Wading, with dignity."
  touch(tab, flank)
  expect tab.count(css(".working")) == 0
}

test "touching a goat on the head shows its working, even among stones" {
  tab = open_valley()
  touch(tab, Point(686.0, 738.0))
  expect text_of(tab, ".working h2") == "Duchess is dainty"
}

test "a goat can be chosen by name, and goes on to do what its sum says" {
  tab = open_valley()
  tab.click("Gruff")
  expect text_of(tab, ".decision") == "7 doesn't beat 12, so stay here"
  tab.click("Biscuit")
  expect text_of(tab, ".decision") == "54 beats 11, so pay the toll"
  expect text_of(tab, ".doing") == "Fetching stones from the ford: 0 of 11."
  tab.click("Trot")
  for step in [
    "Carrying 11 stones to the bridge.",
    "Paid 11, and isn't looking down.",
    "Paid 11, and reached the east bank.",
  ] {
    expect becomes_true(5s, () => text_of(tab, ".doing") == step)
  }
}

test "a working keeps its date through the night, and gets a new one with the next sum" {
  set_time_limit(120s)
  tab = open_valley(seed: 11)
  tab.click("Gruff")
  expect text_of(tab, ".worked-out") == "Worked out in year 2, summer, day 2 of 3."
  tab.click("Gallop")
  wait(1250ms)
  expect text_of(tab, ".date") == "Year 2, summer, night 2 of 3"
  expect text_of(tab, ".worked-out") == "Worked out in year 2, summer, day 2 of 3."
  tab.click("Trot")
  expect becomes_true(6s, () => text_of(tab, ".decision strong") == "stay here")
  figures = tab.texts(css(".working dd")).map(it => Text(it.cut(' ').0))
  expect figures[0] == "4" and figures[3..] == ["20", "17"]
  expect text_of(tab, ".worked-out") == "Worked out in year 2, summer, day 3 of 3."
}

test "after a collapse by night, a swimmer keeps its sum, and the queue has new ones" {
  set_time_limit(120s)
  var page = Mirror(5)
  page.run_to(17_730)
  tab = page.tab
  expect text_of(tab, ".strain") == "Strain: 22 tolls + 6 for goats + 2 for rain = 30 of 30"
  tab.click("Duchess")
  paid_by = text_of(tab, ".working dd, .decision, .worked-out")
  page.amble(1)
  expect text_of(tab, ".doing") == "Paid 22, and is swimming for it."
  expect text_of(tab, ".working dd, .decision, .worked-out") == paid_by
  for name in ["Euclid", "Wobble"] {
    tab.click(name)
    figures = tab.texts(css(".working dd"))
    expect figures[3] == "1 stone, but it's shut" and figures[4].starts_with("6 hooves")
    expect text_of(tab, ".decision strong") == "wade"
    expect text_of(tab, ".worked-out") == "Worked out in year 2, autumn, night 1 of 2."
  }

  tab.click("Duchess")
  page.gallop(3)
  expect text_of(tab, ".doing") == "Paid 22, and swam to the west bank."
}

// All of a working but its button.
const words = ".working :is(h2, dt, dd, p)"

fn expect_farthing_to_wade(tab: BrowserTab) {
  expect text_of(tab, ".working dd") == "11 × 1 = 11|+ 24|= 35|15 stones × 3 = 45|9 hooves × 2 = 18"
  expect text_of(tab, ".decision, .doing") == "35 beats 18, so wade|Heading for the ford."
  expect text_of(tab, ".nudge") == "Think again"
}

test "a nudge waits through a pause, and five presses get one sum on the next tick" {
  set_time_limit(120s)
  tab = open_valley(seed: 11)
  expect tab.has_text(css(".hints"), "nudge it to think again")
  touch(tab, Stage(known_valley(seed: 11)).poses[farthing].middle())
  figures = tab.texts(css(".working dd")).map(it => Text(it.cut(' ').0))
  expect figures[0] == "9" and figures[3..] == ["14", "10"]
  expect text_of(tab, ".decision strong") == "stay here"
  before = text_of(tab, words)
  for _ in 0..3 { tab.press("e") }
  tab.point_at("Think again", 20.0, 20.0)
  for _ in 0..5 {
    tab.pointer_down()
    tab.pointer_up()
  }

  wait(2s)
  expect text_of(tab, ".nudge") == "Thinking…" and text_of(tab, words) == before
  play_one_tick(tab)
  expect_farthing_to_wade(tab)
}

test "T nudges the goat that's being watched, from any page of the notes" {
  set_time_limit(120s)
  tab = open_valley(seed: 11)
  tab.click("Wobble")
  tab.click(each("Goats", "Trolls"))
  tab.press("t")
  tab.click("Goats")
  expect text_of(tab, ".nudge") == "Thinking…"
  play_one_tick(tab)
  expect text_of(tab, ".working dd").starts_with("14 × 1 = 14|− 6|")
  expect text_of(tab, ".decision") == "8 doesn't beat 15, so stay here"
  expect text_of(tab, ".worked-out") == "Worked out in year 2, summer, day 2 of 3."
}

test "a nudge stays with its goat while another is looked at, and nudged too" {
  set_time_limit(120s)
  tab = open_valley(seed: 11)
  for _ in 0..3 { tab.press("e") }
  for name in ["Farthing", "Wobble"] {
    tab.click(name)
    tab.click("Think again")
  }

  tab.click("Farthing")
  expect text_of(tab, ".nudge") == "Thinking…"
  play_one_tick(tab)
  expect_farthing_to_wade(tab)
  tab.click("Wobble")
  expect text_of(tab, ".decision, .nudge") == "Think again|−10 doesn't beat 15, so stay here"
}

test "a nudge wakes a goat at night, to set off or to go back to sleep" {
  set_time_limit(120s)
  var page = Mirror(11)
  page.gallop(21)
  (name, outcome) = each(
    ("Euclid", "30 beats 24, so pay the toll|Fetching stones from the ford: 0 of 24."),
    ("Gruff", "11 doesn't beat 24, so stay here|Asleep on the west bank."),
  )
  page.tab.click(name)
  page.tab.click("Think again")
  play_one_tick(page.tab)
  expect text_of(page.tab, ".decision, .doing") == outcome
  expect text_of(page.tab, ".worked-out") == "Worked out in year 2, autumn, night 1 of 2."
}

test "the button reads Thinking until a wader has landed, and keeps the keyboard's focus" {
  set_time_limit(120s)
  tab = open_valley()
  tab.click("Farthing")
  tab.press_in("Think again", "enter")
  tab.press("1")
  wait(250ms)
  expect text_of(tab, ".nudge, .doing") == "Thinking…|Wading, with dignity."
  expect becomes_true(3s, () => text_of(tab, ".doing") != "Wading, with dignity.")
  expect tab.is_focused("Think again")
}

test "with a goat behind him in the queue, Euclid is Thinking for 1121 ticks, until he's over" {
  set_time_limit(180s)
  var page = Mirror(58)
  page.run_to(opening_tick + 3465)
  page.watch(euclid)
  expect page.valley.goats[euclid].bank == :east
  expect text_of(page.tab, ".doing").starts_with("Fetching stones")
  expect text_of(page.tab, ".doing").ends_with("of 22.")
  page.tab.click("Think again")
  for ticks in [150, 300, 450, 600, 750, 900, 1050, 1110] {
    page.run_to(opening_tick + 3465 + ticks)
    expect text_of(page.tab, ".nudge") == "Thinking…"
  }

  for _ in 1111..=1120 { play_one_tick(page.tab) }
  expect text_of(page.tab, ".nudge, .doing") == "Thinking…|Paid 22, and swam to the west bank."
  play_one_tick(page.tab)
  expect text_of(page.tab, ".nudge") == "Think again"
  expect text_of(page.tab, ".worked-out") == "Worked out in year 2, winter, day 1 of 2."
}

test "T does nothing if no goat is being watched, or while a stone's number is being typed" {
  set_time_limit(120s)
  tab = open_valley(seed: 11)
  before = tab.screen()
  tab.press("t")
  expect tab.screen() == before
  tab.click("Pip")
  tab.click("Stones")
  tab.press_in("Stone number", "t")
  tab.click("Goats")
  for goat in known_valley(seed: 11).goats {
    tab.click(goat.name())
    expect text_of(tab, ".nudge") == "Think again"
  }
}

test "the button is big enough for a finger, and keeps its place and size when it's tapped" {
  set_time_limit(120s)
  tab = open_valley(seed: 11)
  for (name, width, height) in [("Puddle", 320, 640), ("Pip", 390, 800), ("Gruff", 800, 390)] {
    tab.resize(width, height)
    tab.click(name)
    tab.hover("Think again")
    box = tab.bounding_box("Think again")
    expect box.height >= 44.0 and box.width >= 88.0 and box.x + box.width <= F64(width)
    expect not tab.overflows_horizontally("Think again")
    tab.tap("Think again")
    expect tab.bounding_box("Thinking…") == box
  }
}

test "the button holds still as the words above and below it change" {
  set_time_limit(180s)

  // At the end of a scroll, even a shorter line below the button would move it.
  (width, height, scroll) = each((320, 640, -5000.0), (320, 640, 5000.0), (1366, 660, 5000.0))
  tab = open_valley(seed: 11)
  tab.resize(width, height)
  tab.click("Euclid")
  tab.scroll_by(css(".herd"), 0.0, scroll)
  box = tab.bounding_box(css(".nudge"))

  // This takes in a toll, a collapse, the winter and the flood.
  tab.press("3")
  for _ in 0..56 {
    wait(250ms)
    expect tab.bounding_box(css(".nudge")) == box
  }

  expect text_of(tab, ".date").starts_with("Year 3, spring")
}
