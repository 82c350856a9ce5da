import test_tabs { css, wait }
import ./helpers { open_valley, text_of }

with test_tabs

test "on a device that doesn't ask for reduced motion, the page opens playing at an amble" {
  tab = open_valley()
  tab.set_reduced_motion(false)
  tab.visit("/?valley=11")
  expect tab.texts(css(".tray button"))[0] == "Pause"
  expect text_of(tab, ".tray [aria-pressed=true]") == "Amble"
  wait(8s)
  expect text_of(tab, ".date") == "Year 2, summer, day 2 of 3"
  wait(3s)
  expect text_of(tab, ".date") == "Year 2, summer, night 2 of 3"
}

test "an address with no valley's number opens some valley on the usual day, with all its stones" {
  tab = open_valley()
  tab.visit(each("/", "/?valley=goat"))
  expect text_of(tab, ".date") == "Year 2, summer, day 2 of 3"
  piles = tab.texts(css(".census span")).filter_map(pile => pile.cut(' ').1?.to_int())
  expect piles.size == 3 and piles.sum() == 300
  expect text_of(tab, ".census").ends_with("= 300 stones")
}
