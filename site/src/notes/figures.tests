import test_tabs { css, wait }
import ../helpers { Mirror, open_valley, text_of }
import ../rules/fixtures { run_to }

with test_tabs

test "the figures add up" {
  tab = open_valley()

  // Eight goats have paid 36 stones, and the ninth has its toll in its mouth.
  expect text_of(tab, ".figures dd") == "9|6 deep|6 : 8"
  expect text_of(tab, ".census") == "river 255 + mouth 9 + pier 36 = 300 stones"
}

test "the toll holds through the winter, and starts over when the flood topples the bridge" {
  tab = open_valley()
  tab.click("Gallop")
  wait(8s)
  winter_toll = text_of(tab, ".toll dd")
  expect text_of(tab, ".ford dd") == "frozen" and winter_toll != "1"
  wait(4s)
  expect text_of(tab, ".ford dd") == "flooded" and text_of(tab, ".toll dd") == winter_toll
  wait(250ms)
  expect text_of(tab, ".toll dd") == "1"
  expect text_of(tab, ".census") == "river 300 + mouth 0 + pier 0 = 300 stones"
}

test "the notes give the strain's working on every page, or else say that it's winter or the flood" {
  set_time_limit(120s)
  tab = open_valley(seed: 11)
  expect tab.has_text(css("aside"), "Goats and rain strain the bridge")
  for topic in ["Goats", "Trolls", "Stones"] {
    tab.click(topic)
    expect text_of(tab, ".strain") == "Strain: 12 tolls + 0 for goats + 1 for rain = 13 of 30"
  }

  tab.click("Gallop")
  wait(8s)
  expect text_of(tab, ".strain") == "Strain: not counted in winter"
  wait(4s)
  expect text_of(tab, ".strain") == "Strain: not counted in the flood"
}

test "the notes follow the strain up to a collapse, through the closure and on to a new bridge" {
  set_time_limit(120s)
  var page = Mirror(11)
  page.run_to(18_645)
  expect text_of(page.tab, ".strain") == "Strain: 23 tolls + 0 for goats + 5 for rain = 28 of 30"
  page.amble(1)
  expect text_of(page.tab, ".strain") == "Strain: not counted while the bridge is shut"
  expect text_of(page.tab, ".toll dd, .ford dd") == "1|8 deep"
  expect text_of(page.tab, ".census") == "river 300 + mouth 0 + pier 0 = 300 stones"
  page.run_to(18_651 + 360)
  page.tab.click("Euclid")
  expect text_of(page.tab, ".doing") == "Paid 24, and is swimming for it."
  expect text_of(page.tab, ".strain").starts_with("Strain: 0 tolls + 0 for goats + ")
}

test "the notes say both if the river freezes while the bridge is shut" {
  // Valley 2's bridge has all 300 stones by then, so a downpour is enough.
  var valley = Valley(2)
  run_to(edit valley, 29_800)
  for _ in 0..12 { valley.aim_cloud(:west) }
  while valley.time.water() == :open { valley.step() }
  expect strain_working(valley) == "not counted in winter, and the bridge is shut"
  while valley.river.is_shut(valley.time) { valley.step() }
  expect strain_working(valley) == "not counted in winter"
}
