import test_tabs { BrowserTab, becomes_true, css, wait }
import ../helpers { Mirror, color_near, open_valley, text_of, touch }
import ../picture/stage { Stage }
import ../rules/fixtures { euclid, known_valley }
import ../rules/reckoning { theories }

with test_tabs

test "the trolls' page has last night's sums, and gains a row when a bridge falls" {
  tab = open_valley()
  tab.click("Trolls")

  // Two goats a day for 100 days makes 208 in all, who pay 208 × 209 / 2.
  expect tab.texts(css(".sums li")) == [
    "Counted at dusk:", "1 + 2 + … + 8 = 36 stones", "2 new goats in a day.",
    "So in 100 days: 21,736", "And in the end: ∞",
  ]
  expect text_of(tab, "tbody :is(th, td)") == "1|19|190|flood"
  tab.click("Gallop")
  wait(12s)
  paid = (text_of(tab, ".toll dd").to_int() else 0) - 1
  wait(1s)
  expect text_of(tab, "tbody :is(th, td)")
    == "2|{paid}|{paid * (paid + 1) / 2}|flood|1|19|190|flood"
}

fn rows_of(tab: BrowserTab) -> List<Text> {
  tab.texts(css("tbody :is(th, td)")).chunks(4).map(cells => cells.join(" "))
}

test "a collapse gets an excuse at dusk, and a row of its own" {
  set_time_limit(120s)
  var page = Mirror(11)
  page.tab.click("Trolls")
  expect rows_of(page.tab) == ["1 20 210 flood"]
  page.run_to(18_800)
  expect page.tab.texts(css(".sums li"))[1..4]
    == ["Takings = 0 stones", "3 new goats in a day.", "So in 100 days: 45,150"]
  expect theories(:collapsed).has(text_of(page.tab, ".theory"))
  page.run_to(21_900)
  expect rows_of(page.tab) == ["2 0 0 flood", "2 24 300 strain", "1 20 210 flood"]
  page.tab.click("Year")
  expect rows_of(page.tab) == ["1 20 210 flood", "2 24 300 strain", "2 0 0 flood"]
}

test "a bridge that collapsed before the page opened is listed" {
  tab = open_valley(seed: 1)
  tab.click("Trolls")
  expect rows_of(tab) == ["1 0 0 flood", "1 22 253 strain"]
}

test "four presses of Q bring down a full bridge in autumn, but not in the flood" {
  set_time_limit(180s)
  (tick, later, fall) =
    each((28_800, 29_400, "3 24 300 strain"), (32_400, 33_300, "3 24 300 flood"))
  var page = Mirror(2)
  page.run_to(tick)
  for _ in 0..4 { page.tab.press("q") }
  page.run_to(later)
  page.tab.click("Trolls")
  expect rows_of(page.tab) == [fall, "2 17 153 flood", "1 19 190 flood"]
}

fn bottom_of(tab: BrowserTab, selector: Str) -> F64 {
  box = tab.bounding_box(css(selector))
  box.y + box.height
}

test "in year 5's autumn, all six fallen bridges show" {
  set_time_limit(180s)
  tab = open_valley(seed: 11)
  tab.click("Gallop")
  wait(58s)
  tab.click("Trolls")
  expect text_of(tab, ".date") == "Year 5, autumn, day 1 of 2"
  expect text_of(tab, "tbody :is(th, td)")
    == "4|0|0|flood|4|23|276|strain|3|24|300|flood|2|0|0|flood|2|24|300|strain|1|20|210|flood"
  expect bottom_of(tab, ".losses table") <= bottom_of(tab, ".losses") < bottom_of(tab, "aside")
}

test "on any screen, the list of fallen bridges scrolls only once it has filled the panel" {
  set_time_limit(240s)
  tab = open_valley()
  tab.click("Trolls")
  for years in [0, 4, 4, 6] {
    tab.press("3")
    wait(18s * years)
    tab.press("p")
    for (width, height) in [(1440, 900), (2000, 1200), (1100, 520), (800, 390), (390, 800)] {
      tab.resize(width, height)
      tab.scroll_by(css(".losses"), 0.0, -5000.0)

      // The panel's own padding and border take 18 pixels.
      is_cut = bottom_of(tab, ".losses table") > bottom_of(tab, ".losses") + 1.0
      expect not is_cut or bottom_of(tab, ".losses") > bottom_of(tab, "aside") - 20.0
      expect not is_cut or tab.bounding_box(css(".losses")).height > 100.0

      tab.scroll_by(css(".losses"), 0.0, 5000.0)
      expect bottom_of(tab, ".losses table") < bottom_of(tab, ".losses") + 1.0
      expect text_of(tab, "tbody :is(th, td)").ends_with("1|19|190|flood")
    }
  }
}

test "all four of the list's columns can be read on a phone and on a laptop, however it's sorted" {
  set_time_limit(120s)
  tab = open_valley(seed: 1)
  tab.click("Trolls")
  headings: List<Text> = ["Year", "Tolls", "Takings", "Fell to"]
  expect tab.texts(css("thead th")) == headings
  for (width, height) in [(390, 800), (360, 640), (1440, 900)] {
    tab.resize(width, height)
    for i, heading in headings {
      tab.click(heading)
      expect not tab.overflows_horizontally(css(".losses"))
      expect not tab.overflows_horizontally(css("thead th:nth-child({i + 1})"))
      for cause in ["flood", "strain"] {
        expect not tab.overflows_horizontally(css("td", text: cause))
      }
    }
  }
}

test "a stone can be followed from a mouth to a pier, and back to the river" {
  tab = open_valley()
  tab.click("Stones")
  tab.type("Stone number", "150")
  expect text_of(tab, ".found") == "Stone 150 is in Duchess's mouth."
  tab.click("Gallop")
  wait(1s)
  expect text_of(tab, ".found") == "Stone 150 is in a pier, holding up the bridge."
  expect becomes_true(
    12s,
    () => text_of(tab, ".found") == "Stone 150 is in the river, at the ford.",
  )
}

test "spaces round a stone's number are ignored" {
  tab = open_valley()
  tab.click("Stones")
  tab.type("Stone number", " 150 ")
  expect text_of(tab, ".found") == "Stone 150 is in Duchess's mouth."
}

test "a number that no stone has gets an explanation" {
  tab = open_valley()
  tab.click("Stones")
  for mistake in ["0", "301", "goat"] {
    tab.type("Stone number", mistake)
    expect tab.has_text(css(".found"), "numbered from 1 to 300")
  }

  tab.type("Stone number", "")
  expect text_of(tab, ".found") == ""
}

test "touching a stone colors it in and names it, and touching a goat turns back to the goats" {
  tab = open_valley()
  stage = Stage(known_valley())
  plain = color_near(tab, stage.stone(130).at)
  touch(tab, stage.stone(130).at)
  expect text_of(tab, ".found") == "Stone 130 is in a pier, holding up the bridge."
  expect color_near(tab, stage.stone(130).at).r > plain.r + 50
  touch(tab, stage.stone(130).at)
  expect text_of(tab, ".found") == ""
  touch(tab, stage.poses[euclid].middle())
  expect text_of(tab, ".working h2") == "Euclid is sensible"
}
