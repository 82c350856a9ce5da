import test_tabs { becomes_true, css, wait }
import ../helpers { Mirror, known_valley, open_valley, text_of, touch }
import ../picture/point { Point }
import ../picture/stage { Stage }

with test_tabs

test "touching a goat shows its working, and touching it again puts that away" {
  tab = open_valley()
  farthing = Stage(known_valley()).poses[3].middle()
  expect tab.has_text(css(".hints"), "Touch any goat")
  touch(tab, farthing)
  expect text_of(tab, ".working h2") == "Farthing is stingy"
  expect text_of(tab, ".working dt") == "Hunger|More clover over there|Wish to cross|Price|Depth"
  expect text_of(tab, ".working dd") == "8 × 1 = 8|+ 3|= 11|10 stones × 3 = 30|5 hooves × 2 = 10"
  expect text_of(tab, ".decision") == "11 beats 10, so wade"
  expect text_of(tab, ".doing") == "Wading, with dignity."
  touch(tab, farthing)
  expect tab.count(css(".working")) == 0
}

test "touching a goat on the head shows its working, even among stones" {
  tab = open_valley()
  touch(tab, Point(686.0, 738.0))
  expect text_of(tab, ".working h2") == "Duchess is dainty"
}

test "a goat can be chosen by name, and goes on to do what its sum says" {
  tab = open_valley()
  tab.click("Gruff")
  expect text_of(tab, ".decision") == "7 doesn't beat 12, so stay here"
  tab.click("Biscuit")
  expect text_of(tab, ".decision") == "54 beats 11, so pay the toll"
  expect text_of(tab, ".doing") == "Fetching stones from the ford: 0 of 11."
  tab.click("Trot")
  for step in [
    "Carrying 11 stones to the bridge.",
    "Paid 11, and isn't looking down.",
    "Paid 11, and reached the east bank.",
  ] {
    expect becomes_true(5s, () => text_of(tab, ".doing") == step)
  }
}

test "a working keeps its date through the night, and gets a new one with the next sum" {
  set_time_limit(120s)
  tab = open_valley(seed: 11)
  tab.click("Gruff")
  expect text_of(tab, ".worked-out") == "Worked out in year 2, summer, day 2 of 3."
  tab.click("Gallop")
  wait(1250ms)
  expect text_of(tab, ".date") == "Year 2, summer, night 2 of 3"
  expect text_of(tab, ".worked-out") == "Worked out in year 2, summer, day 2 of 3."
  tab.click("Trot")
  expect becomes_true(6s, () => text_of(tab, ".decision strong") == "stay here")
  figures = tab.texts(css(".working dd")).map(it => Text(it.cut(' ').0))
  expect figures[0] == "4" and figures[3..] == ["20", "17"]
  expect text_of(tab, ".worked-out") == "Worked out in year 2, summer, day 3 of 3."
}

test "after a collapse by night, a swimmer keeps its sum, and the queue has new ones" {
  set_time_limit(120s)
  var page = Mirror(5)
  page.run_to(17_730)
  tab = page.tab
  expect text_of(tab, ".strain") == "Strain: 22 tolls + 6 for goats + 2 for rain = 30 of 30"
  tab.click("Duchess")
  paid_by = text_of(tab, ".working dd, .decision, .worked-out")
  page.amble(1)
  expect text_of(tab, ".doing") == "Paid 22, and is swimming for it."
  expect text_of(tab, ".working dd, .decision, .worked-out") == paid_by
  for name in ["Euclid", "Wobble"] {
    tab.click(name)
    figures = tab.texts(css(".working dd"))
    expect figures[3] == "1 stone, but it's shut" and figures[4].starts_with("6 hooves")
    expect text_of(tab, ".decision strong") == "wade"
    expect text_of(tab, ".worked-out") == "Worked out in year 2, autumn, night 1 of 2."
  }

  tab.click("Duchess")
  page.gallop(3)
  expect text_of(tab, ".doing") == "Paid 22, and swam to the west bank."
}
