import test_tabs { wait }
import ../helpers { open_valley, text_of }

with test_tabs

test "the figures add up" {
  tab = open_valley()

  // Eight goats have paid 36 stones, and the ninth has its toll in its mouth.
  expect text_of(tab, ".figures dd") == "9|6 deep|6 : 8"
  expect text_of(tab, ".census") == "river 255 + mouth 9 + pier 36 = 300 stones"
}

test "the toll holds through the winter, and starts over when the flood topples the bridge" {
  tab = open_valley()
  tab.click("Gallop")
  wait(8s)
  winter_toll = text_of(tab, ".toll dd")
  expect text_of(tab, ".ford dd") == "frozen" and winter_toll != "1"
  wait(4s)
  expect text_of(tab, ".ford dd") == "flooded" and text_of(tab, ".toll dd") == winter_toll
  wait(250ms)
  expect text_of(tab, ".toll dd") == "1"
  expect text_of(tab, ".census") == "river 300 + mouth 0 + pier 0 = 300 stones"
}
