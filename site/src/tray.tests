import test_tabs { BrowserTab, becomes_true, wait }
import ./helpers { Mirror, clover, color_near, open_valley, play_one_tick, text_of }
import ./picture/point { Point }
import ./rules/fixtures { known_valley }

with test_tabs

test "the days pass at the chosen pace, and not at all in a pause" {
  set_time_limit(120s)
  tab = open_valley()
  wait(12s)
  expect text_of(tab, ".date") == "Year 2, summer, day 2 of 3"
  tab.click("Play")
  wait(9s)
  expect text_of(tab, ".date") == "Year 2, summer, day 2 of 3"
  wait(1s)
  expect text_of(tab, ".date") == "Year 2, summer, night 2 of 3"
  tab.click("Trot")
  wait(3s)
  expect text_of(tab, ".date") == "Year 2, summer, day 3 of 3"
  tab.click("Pause")
  wait(5s)
  expect text_of(tab, ".date") == "Year 2, summer, day 3 of 3"
  tab.click("Gallop")
  wait(4s)
  expect text_of(tab, ".date") == "Year 2, autumn, day 2 of 2"
}

test "the keys work the tray, except while a stone's number is being typed" {
  set_time_limit(120s)
  tab = open_valley()
  tab.press("e")
  expect clover(tab) == "6 : 14"
  tab.press("3")
  wait(18s)
  tab.press("p")
  expect text_of(tab, ".date") == "Year 3, summer, day 2 of 3"
  tab.click("Stones")
  tab.type("Stone number", "123")
  expect tab.is_visible("Play")
}

test "W sketches clover on the west bank, and 2 plays at a trot" {
  tab = open_valley(seed: 11)
  expect clover(tab) == "1 : 7"
  tab.press("w")
  expect clover(tab) == "7 : 7"
  tab.press("2")
  expect text_of(tab, ".pause, .tray [aria-pressed=true]") == "Pause|Trot"
  wait(3s)
  expect text_of(tab, ".date") == "Year 2, summer, day 2 of 3"
  wait(1s)
  expect text_of(tab, ".date") == "Year 2, summer, night 2 of 3"
}

test "the tray's buttons are whole and on the screen, on a phone and on a laptop" {
  set_time_limit(120s)
  tab = open_valley(seed: 11)
  for (width, height) in [(390, 800), (1366, 660), (1440, 900)] {
    tab.resize(width, height)
    for label in ["Play", "Gallop", "Rain west", "Rain east", "Clover west", "Clover east"] {
      box = tab.bounding_box(label)
      expect box.x >= 0.0 and box.x + box.width <= F64(width) and box.y + box.height <= F64(height)
      expect not tab.overflows_horizontally(label)
    }
  }
}

test "Q or Rain west puts four puffs over the west bank, and R or Rain east over the east" {
  set_time_limit(120s)
  (key, bank) = each(("q", Bank.west), ("r", Bank.east))
  var valley = known_valley(seed: 11)
  valley.aim_cloud(bank)
  puffs = valley.weather.puffs
    .filter(puff => puff.origin == :aimed(bank))
    .map(puff => Point(1400.0 * puff.across, 500.0 * puff.down))
  expect puffs.size == 4 and puffs.all(puff => (puff.x < 700.0) == (bank == :west))

  tab = open_valley(seed: 11)
  clear = puffs.map(puff => color_near(tab, puff))
  if each(true, false) { tab.press(key) } else { tab.click("Rain {bank.name}") }
  for i, puff in puffs { expect color_near(tab, puff).r > clear[i].r + 15 }
}

test "the rain from either button deepens the ford" {
  (button, in_river, depth) = each(
    // The ford is 7 deep when dry. A cloud that comes by itself adds 2, and ours adds 2 more.
    ("Rain west", "river 234", "11 deep"),
    // Here a twelfth goat fetches its toll, so the ford is 8 deep when dry. Ours is the only cloud.
    ("Rain east", "river 222", "10 deep"),
  )
  tab = open_valley()
  tab.click(button)
  tab.click("Play")
  wait(8s)
  expect text_of(tab, ".census .in-river") == in_river and text_of(tab, ".ford dd") == depth
}

test "clover on the far bank changes a goat's mind" {
  tab = open_valley()
  tab.click("Wobble")
  expect text_of(tab, ".decision strong") == "stay here"
  for _ in 0..5 { tab.click("Clover east") }
  tab.click("Clover west")
  expect clover(tab) == "12 : 38"
  tab.click("Play")
  expect becomes_true(8s, () => text_of(tab, ".decision strong") == "pay the toll")
}

// What the page says as the days go by, once `key` is down, and after each `again`.
fn words_after(key: Str, again: fn(BrowserTab)) -> List<Text> {
  tab = open_valley(seed: 11)
  tab.click("Gruff")
  tab.click("Trot")
  tab.key_down(key)
  var said = List<Text>()
  for _ in 0..2 {
    wait(250ms)
    again(tab)
    said.push(text_of(tab, ".date, .tray button, aside"))
  }

  tab.close()
  said
}

test "a key that's held counts as one press, unless it adds rain or clover" {
  set_time_limit(120s)
  command = commands[each(0..commands.size)]
  held = words_after(command.keys, tab => tab.key_repeat(command.keys))
  pressed = words_after(command.keys, tab => {
    if command.id is :rain(_) | :clover(_) {
      tab.key_up(command.keys)
      tab.key_down(command.keys)
    }
  })

  expect held == pressed
}

test "holding P starts the days once, and another press stops them" {
  tab = open_valley(seed: 11)
  tab.key_down("p")
  for _ in 0..5 {
    tab.key_repeat("p")
    expect text_of(tab, ".pause") == "Pause"
  }

  tab.key_up("p")
  tab.press("p")
  expect text_of(tab, ".pause") == "Play"
}

test "holding E through two repeats sketches three patches" {
  tab = open_valley(seed: 11)
  tab.key_down("e")
  for _ in 0..2 { tab.key_repeat("e") }
  expect clover(tab) == "1 : 25"
}

test "with T held down, Euclid does one sum, and pays 637 ticks later as he does after one press" {
  set_time_limit(300s)
  var page = Mirror(11)
  page.gallop(21)
  tab = page.tab
  tab.click("Euclid")
  tab.key_down("t")

  // A frame is a quarter of a second, so eight repeats in each is over 30 a second.
  repeats = each(0, 8)
  tab.click("Amble")
  for _ in 0..42 {
    wait(250ms)
    for _ in 0..repeats { tab.key_repeat("t") }
    expect text_of(tab, ".nudge, .decision") == "Think again|30 beats 24, so pay the toll"
  }

  tab.click("Pause")
  for _ in 631..=636 { play_one_tick(tab) }
  expect text_of(tab, ".doing") == "Carrying 24 stones to the bridge."
  play_one_tick(tab)
  expect text_of(tab, ".doing").starts_with("Paid 24")
}
