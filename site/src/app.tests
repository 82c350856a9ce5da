import test_tabs { wait }
import ./helpers { open_valley, text_of }

with test_tabs

test "no control starts the toll over, or moves a stone or a goat" {
  tab = open_valley()
  tab.click("Biscuit")
  tab.click("Gallop")
  wait(2s)
  tab.click("Pause")
  expect text_of(tab, ".toll dd") != "9"
  figures = ".date, .toll dd, .ford dd, .census, .working"
  before = text_of(tab, figures)
  for control in [
    "Rain west", "Rain east", "Clover west", "Clover east", "Trolls", "Stones", "Goats",
  ] {
    tab.click(control)
  }

  for pace in ["Play", "Amble", "Trot", "Gallop"] {
    tab.click(pace)
    tab.click("Pause")
  }

  expect text_of(tab, figures) == before
}

test "nothing that a visitor does at random breaks the page" {
  set_time_limit(120s)
  tab = open_valley()
  tab.run_random_steps(40)
  expect text_of(tab, ".census").ends_with("= 300 stones")
}

test "the valley's story is the same whichever goats are watched" {
  set_time_limit(120s)
  (alone, watched) = (open_valley(seed: 10), open_valley(seed: 10))
  for tab in [alone, watched] {
    for name in ["Gruff", "Pip", "Biscuit"] {
      if tab == watched { tab.click(name) }
      tab.press("3")
      wait(2s)
      tab.press("p")
    }
  }

  for name in ["Duchess", "Gruff", "Pip", "Biscuit"] {
    for tab in [alone, watched] { tab.click(name) }
    expect text_of(watched, ".date, aside") == text_of(alone, ".date, aside")
  }
}

test "the README's example runs as shown" {
  set_time_limit(120s)
  tab = open_valley()
  tab.set_reduced_motion(false)
  tab.visit("/?valley=11")
  wait(3s)
  tab.click("Gruff")
  expect text_of(tab, ".working h2, .decision") == "Gruff is sensible|22 beats 13, so pay the toll"
  wait(6s)
  expect text_of(tab, ".doing") == "Paid 13, and isn't looking down."
  wait(2s)
  expect text_of(tab, ".doing") == "Paid 13, and reached the west bank."
}
