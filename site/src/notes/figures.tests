import test_tabs { css, wait }
import ../helpers { open_valley, text_of }

with test_tabs

test "the figures add up" {
  tab = open_valley()

  // Eight goats have paid 36 stones, and the ninth has its toll in its mouth.
  expect text_of(tab, ".figures dd") == "9|6 deep|6 : 8"
  expect text_of(tab, ".census") == "river 255 + mouth 9 + pier 36 = 300 stones"
}

test "the toll holds through the winter, and starts over when the flood topples the bridge" {
  tab = open_valley()
  tab.click("Gallop")
  wait(8s)
  winter_toll = text_of(tab, ".toll dd")
  expect text_of(tab, ".ford dd") == "frozen" and winter_toll != "1"
  wait(4s)
  expect text_of(tab, ".ford dd") == "flooded" and text_of(tab, ".toll dd") == winter_toll
  wait(250ms)
  expect text_of(tab, ".toll dd") == "1"
  expect text_of(tab, ".census") == "river 300 + mouth 0 + pier 0 = 300 stones"
}

test "the notes give the strain's working on every page, or else say that it's winter or the flood" {
  set_time_limit(120s)
  tab = open_valley(seed: 11)
  expect tab.has_text(css("aside"), "Goats and rain strain the bridge")
  for topic in ["Goats", "Trolls", "Stones"] {
    tab.click(topic)
    expect text_of(tab, ".strain") == "Strain: 12 tolls + 0 for goats + 1 for rain = 13 of 30"
  }

  tab.click("Gallop")
  wait(8s)
  expect text_of(tab, ".strain") == "Strain: not counted in winter"
  wait(4s)
  expect text_of(tab, ".strain") == "Strain: not counted in the flood"
}
