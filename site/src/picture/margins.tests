import test_tabs { css, wait }
import ../helpers { Mirror, open_valley, text_of }
import ../rules/reckoning { Plight, theories }
import ./pixels { has_digits, has_words, zoom_in }

test "every theory can be written in the slate's alphabet, and fits its corner" (plight: Plight) {
  for theory in theories(plight) {
    expect lettering.lay_out(theory).size == theory.char_count()
    expect theory_lines(theory).size <= 4
  }
}

fn fits(lines: [Text], start: Point, room: Area) -> Bool {
  widest = lines.map(line => lettering.width_of(line)).max() else 0.0
  last = start + Point(widest * letter_size, line_height * F64(lines.size - 1))
  room.left < start.x and last.x < room.right and last.y + 7.0 * letter_size < room.bottom
}

test "whatever the trolls write is within the room that's kept for it" {
  for plight in Plight.all {
    for theory in theories(plight) { expect fits(theory_lines(theory), theory_start, areas[1]) }
  }

  for crossings in 0..=24 {
    // After a collapse, the day's goats include those on the bridge before.
    for today in 0..=crossings + 24 {
      takings = crossings * (crossings + 1) / 2
      night = Reckoning {
        time: Time { tick: 800 },
        crossings,
        takings,
        today,
        fallen: 0,
        has_collapsed: false,
        depth: 3,
        is_raining: false,
      }

      expect fits(night.sums(), sums_start, areas[0])
    }
  }
}

test "at night the trolls chalk up their forecast" with test_tabs {
  tab = open_valley()
  tab.click("Gallop")
  wait(1500ms)
  tab.click("Pause")

  // Eleven goats so far, and three a day, makes 311, who pay 311 × 312 / 2.
  line = "So in 100 days: 48,516"
  expect has_digits(tab, line, Point(36.0 + 0.7 * lettering.width_of(line), 156.0), 1.4)
}

test "a goat that pays after dark isn't in the trolls' count, which says that it's from dusk"
    with test_tabs {
  set_time_limit(120s)
  var page = Mirror(11)
  page.gallop(5)
  page.tab.click("Trolls")
  zoom_in(page.tab)
  expect text_of(page.tab, ".census .in-piers") == "pier 136"
  for row, line in ["Counted at dusk:", "1 + 2 + … + 15 = 120 stones"] {
    expect page.tab.texts(css(".sums li"))[row] == line
    middle = Point(36.0 + 0.7 * lettering.width_of(line), 42.0 + 38.0 * F64(row))
    expect has_words(page.tab, line, middle, 1.4)
  }
}
