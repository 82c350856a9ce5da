// These read the picture back from the canvas's own pixels.
import test_tabs { BrowserTab, TestColor, css, wait }
import ./helpers { Mirror, color_near, on_screen, open_valley, text_of, touch }
import ./picture/bridge
import ./picture/bubble { Bubble }
import ./picture/lettering
import ./picture/point { Point }
import ./picture/stage { Stage }
import ./picture/structure { Structure }
import ./rules/fixtures { biscuit, duchess, euclid, gruff, known_valley }
import ./rules/land { Spot }
import ./picture/sky
import ./picture/target
import ./picture/epitaphs
import ./picture/pixels { brightness, has_digits, has_words, letters_of, nearby, shows, zoom_in }

with test_tabs

test "the signs give the toll and the depth" {
  tab = open_valley()
  zoom_in(tab)
  bridge = Stage(known_valley()).structure
  sign = bridge.point(0.0, bridge.height()) + Point(bridge.tilt(), -1.0) * (80.0 * bridge.scale())
  expect [8, 9, 10].filter(toll => has_digits(tab, "Toll {toll}", sign, 1.45 * bridge.scale()))
    == [9]

  scale = layout.scale_at(460.0)
  gauge = layout.point_of(:west, Spot { out: 160.0, along: 460.0 }) - Point(0.0, 58.0 * scale)
  expect [3, 6, 7].filter(depth => has_digits(tab, "{depth} deep", gauge, 1.25 * scale)) == [6]

  // Soon more stones have gone, which makes it 7 deep, and a passing cloud has added 2.
  tab.click("Trot")
  wait(2500ms)
  tab.click("Pause")
  expect [6, 7, 9].filter(depth => has_digits(tab, "{depth} deep", gauge, 1.25 * scale)) == [9]
}

test "the toll's sign reads Shut from a collapse until the bridge reopens" {
  set_time_limit(180s)
  var page = Mirror(11)
  page.run_to(18_645)
  zoom_in(page.tab)
  for (tick, said) in [
    (18_645, "Toll 24"), (18_660, "Shut"), (19_005, "Shut"), (19_020, "Toll 1"),
  ] {
    page.run_to(tick)
    wait(250ms)
    (deck, light) = (page.stage.structure, 1.0 - 0.36 * sky.darkness(page.valley.time))
    for words in ["Toll 24", "Shut", "Toll 1"] {
      strokes = letters_of(words, Point(0.0, -80.0), 1.45)
        .flat_map(it => it)
        .map(at => deck.point(0.0, deck.height()) + at.turned(deck.tilt()) * deck.scale())
      expect shows(page.tab, strokes, nearby, pixel => F64(pixel.r) > 140.0 * light, pits: 1)
        == (words == said)
    }
  }
}

test "a swimmer is drawn in the river, and can be touched" {
  set_time_limit(120s)
  var page = Mirror(11)
  page.run_to(18_960)
  zoom_in(page.tab)
  swimmer = page.stage.poses[euclid]
  expect layout.spot_at(swimmer.feet) is none and swimmer.sunk > 0.0
  head = swimmer.feet + Point(27.0 * swimmer.facing, swimmer.sunk - 44.0) * swimmer.scale
  color = color_near(page.tab, head)
  expect color.r > color.b + 15
  touch(page.tab, head)
  expect text_of(page.tab, ".doing") == "Paid 24, and is swimming for it."
}

fn is_creak_shown(page: Mirror) -> Bool {
  has_words(page.tab, "creak!", bridge.creak_center(page.stage.structure), 1.8)
}

test "the bridge creaks from a strain of 27, until it collapses" {
  set_time_limit(180s)
  var page = Mirror(11)
  zoom_in(page.tab)
  expect not is_creak_shown(page)
  for (tick, strain, creaks) in [
    (16_410, 26, false), (16_485, 27, true), (18_645, 28, true), (18_660, 5, false),
  ] {
    page.run_to(tick)
    expect page.valley.strain().total() == strain and is_creak_shown(page) == creaks
  }
}

// The foot of the ford's sign, and its scale.
fn sign_of(page: Mirror) -> (Point, F64) {
  river = page.valley.river
  spot = Spot { out: 160.0, along: land.along(river.ford) - 60.0 }
  foot = layout.point_of(if river.ford < river.bridge { :west } else { :east }, spot)
  (foot, layout.scale_at(spot.along))
}

// Whether every stroke on the ford's sign is bright, and has dark slate beside it.
fn can_read_sign(page: Mirror, depth: Str) -> Bool {
  wait(250ms)
  (foot, scale) = sign_of(page)
  light = 1.0 - 0.36 * sky.darkness(page.valley.time)
  [("Free ford", 84.0, 1.1), (depth, 58.0, 1.25)].all(((words, up, size)) => {
    middle = foot - Point(0.0, (up + page.stage.ford_sign.lift) * scale)
    strokes = letters_of(words, middle, size * scale).flat_map(it => it)

    // Where a letter's strokes cross, the nearest slate is a little further off.
    gap = on_screen(page.tab, Point(size * scale, 0.0))
    beside = List.filled_by(24, i => gap.turned(2.4 * F64(i)) * (if i < 12 { 2.1 } else { 2.8 }))
    shows(page.tab, strokes, nearby, pixel => F64(max(pixel.r, pixel.b)) > 140.0 * light, pits: 1)
      and shows(page.tab, strokes, beside, pixel => F64(max(pixel.r, pixel.g)) < 80.0 * light)
  })
}

test "the ford's sign can be read as Duchess passes, and she can be seen and touched" {
  set_time_limit(120s)
  var page = Mirror(11)
  zoom_in(page.tab)
  page.amble(4)
  expect can_read_sign(page, "9 deep") and not can_read_sign(page, "4 deep")

  middle = page.stage.poses[duchess].middle()
  flank = List.filled_by(15, i => middle + Point(9.0 * F64(i % 5 - 2), 8.0 * F64(i / 5 - 1)))
  expect flank.count(at => shows(page.tab, [at], nearby, pixel => pixel.r > pixel.g + 25)) > 7
  touch(page.tab, middle)
  expect text_of(page.tab, ".working h2") == "Duchess is dainty"
}

test "the ford's sign can be read while a goat sleeps by it" {
  set_time_limit(180s)
  var page = Mirror(1)
  page.gallop(30)
  zoom_in(page.tab)
  expect text_of(page.tab, ".date") == "Year 2, autumn, night 2 of 2"
  board = sign_of(page).0 - Point(0.0, 70.0)
  expect page.stage.poses.any(it => it.gait == :sleeping and it.middle().distance_to(board) < 40.0)
  expect can_read_sign(page, "24 deep")
}

test "whatever comes by the ford's sign, in any season, its words can be read" {
  set_time_limit(180s)
  var page = Mirror(each(1, 3, 5)), visits = 0
  zoom_in(page.tab)
  for _ in 0..16 {
    page.gallop(5)
    (foot, scale) = sign_of(page)
    board = foot - Point(0.0, 70.0 * scale)

    // Clover that's sketched just there brings the goats.
    touched = target.target_at(page.stage, board)
    if touched == :blank(:clover) and target.plot_near(board) is some((bank, spot)) {
      touch(page.tab, board)
      page.valley.sketch_clover(bank, spot)
    }

    if touched is not some(:goat(_)) { continue }
    visits += 1
    expect can_read_sign(page, text_of(page.tab, ".ford dd"))
  }

  expect visits > 3
}

test "the moon passes behind the toll" {
  set_time_limit(120s)
  tab = open_valley(seed: 28)
  tab.click("Gallop")
  wait(5s)
  tab.click("Pause")

  // The moon is a bright, bluish white. It's in the open here, and then level with "Toll 25".
  expect color_near(tab, Point(622.0, 70.0)).b > 100
  tab.click("Gallop")
  wait(250ms)
  tab.click("Pause")
  expect color_near(tab, Point(713.0, 58.0)).b < 100
}

test "nothing in the sky shows in front of a tall bridge's sign, by day or night" {
  set_time_limit(120s)
  var page = Mirror(28)
  for _ in 0..24 {
    page.gallop(1)

    // The clouds bring it down in the end.
    if page.valley.river.toll == 1 { break }
    bridge = page.stage.structure
    across = [-45.0, -22.0, 0.0, 22.0, 45.0].map(x => {
      bridge.point(0.0, bridge.height()) + Point(x, -100.0).turned(bridge.tilt()) * bridge.scale()
    })

    // A cloud goes there too, unless the touch would pick a goat.
    if page.stage.goat_near(across[2], 70.0) is none {
      touch(page.tab, across[2])
      page.valley.smudge_cloud(across[2].x / layout.width, across[2].y / layout.horizon)
    }

    // The sign is yellow on dark slate, while the moon, the stars and the clouds are a pale blue.
    for point in across {
      at = on_screen(page.tab, point)
      color = page.tab.color_at(css("canvas"), at.x, at.y)
      expect color.b < color.r or color.b < 65
    }
  }

  expect page.valley.river.ghosts.last()?.fell_to == :strain
    and page.valley.river.ghosts.any(it => it.year == 2 and it.crossings >= 20)
}

// Where a goat's bubble appears when it's first chosen.
fn bubble_of(stage: Stage, goat: Int) -> Point { Bubble(stage.poses[goat].middle()).center }

test "a goat's thought bubble gives its hunger, price and depth" {
  tab = open_valley()
  zoom_in(tab)
  first_row = bubble_of(Stage(known_valley()), biscuit) + Point(48.0, -20.0)
  expect not has_digits(tab, "26", first_row, 1.1)
  tab.click("Biscuit")
  for row, figure in ["26", "11", "5"] {
    expect has_digits(tab, figure, first_row + Point(0.0, 24.0 * F64(row)), 1.1)
  }
}

test "a goat's thought bubble doesn't call the flood 3 deep" {
  set_time_limit(120s)
  var page = Mirror(2)
  page.watch(duchess)
  page.gallop(49)
  zoom_in(page.tab)
  first_row = page.bubble() + Point(48.0, -20.0)
  expect page.valley.goats[duchess].sum.water == :flood
    and has_digits(page.tab, "26", first_row, 1.1)
  expect not has_digits(page.tab, "3", first_row + Point(0.0, 48.0), 1.1)
}

test "a bubble says pay the toll until its goat is off the bridge, and then paid the toll" {
  set_time_limit(120s)
  var page = Mirror(11)
  zoom_in(page.tab)
  page.watch(gruff)
  for (frames, doing, said) in [
    (0, "Fetching stones from the ford: 0 of 13.", "pay the toll"),
    (24, "Paid 13, and isn't looking down.", "pay the toll"),
    (27, "Paid 13, and reached the west bank.", "paid the toll"),
  ] {
    page.amble(frames)
    expect text_of(page.tab, ".doing") == doing
    center = page.bubble()
    for words in ["pay the toll", "paid the toll"] {
      expect has_words(page.tab, words, center + Point(0.0, 60.0), 1.25) == (words == said)
    }

    for row, figure in ["30", "13", "10"] {
      expect has_digits(page.tab, figure, center + Point(48.0, 24.0 * F64(row) - 20.0), 1.1)
    }
  }
}

test "Gruff's bubble holds steady below the west troll, even if he's chosen again" {
  set_time_limit(180s)
  var page = Mirror(10)
  page.watch(gruff)
  page.amble(12)
  zoom_in(page.tab)
  for tick in 181..=196 {
    page.tick()
    if tick >= 191 {
      expect has_words(page.tab, "Gruff", page.bubble() - Point(0.0, 48.0), 1.3)
    }
  }

  page.tab.click("Trolls")
  touch(page.tab, page.stage.poses[gruff].middle())
  expect text_of(page.tab, ".working h2") == "Gruff is sensible"
  expect bubble_of(page.stage, gruff).distance_to(page.bubble()) > 10.0
  expect has_words(page.tab, "Gruff", page.bubble() - Point(0.0, 48.0), 1.3)
}

test "on the first night, Gruff's bubble covers neither the west troll nor its graph" {
  set_time_limit(120s)
  var page = Mirror(11)
  page.amble(51)
  expect page.stage.poses[gruff].gait == :sleeping
  face_and_graph = [
    Point(178.0, 382.0), Point(205.0, 360.0), Point(250.0, 296.0), Point(370.0, 296.0),
  ]
  before = face_and_graph.map(at => color_near(page.tab, at))
  page.tab.click("Gruff")
  expect face_and_graph.map(at => color_near(page.tab, at)) == before
}

test "a stone's tag can be read at the far end of a long queue" {
  set_time_limit(120s)
  var page = Mirror(17)
  page.gallop(53)
  page.tab.click("Stones")
  page.tab.type("Stone number", "15")
  zoom_in(page.tab)
  stone = page.stage.stone(15).at
  expect stone.x > 1290.0 and has_digits(page.tab, "No. 15", Point(1348.0, stone.y - 22.0), 1.1)
}

test "at night the trolls chalk up their forecast" {
  tab = open_valley()
  tab.click("Gallop")
  wait(1500ms)
  tab.click("Pause")

  // Eleven goats so far, and three a day, makes 311, who pay 311 × 312 / 2.
  line = "So in 100 days: 48,516"
  expect has_digits(tab, line, Point(36.0 + 0.7 * lettering.width_of(line), 156.0), 1.4)
}

test "a goat that pays after dark isn't in the trolls' count, which says that it's from dusk" {
  set_time_limit(120s)
  var page = Mirror(11)
  page.gallop(5)
  page.tab.click("Trolls")
  zoom_in(page.tab)
  expect text_of(page.tab, ".census .in-piers") == "pier 136"
  for row, line in ["Counted at dusk:", "1 + 2 + … + 15 = 120 stones"] {
    expect page.tab.texts(css(".sums li"))[row] == line
    middle = Point(36.0 + 0.7 * lettering.width_of(line), 42.0 + 38.0 * F64(row))
    expect has_words(page.tab, line, middle, 1.4)
  }
}

test "goats are drawn in their own colors, and clover where it's sketched" {
  tab = open_valley()
  coat = color_near(tab, Stage(known_valley()).poses[euclid].middle())
  expect coat.r > 100 and coat.r > coat.b + 25
  bare = color_near(tab, Point(150.0, 686.0))
  touch(tab, Point(150.0, 700.0))
  expect color_near(tab, Point(150.0, 686.0)).g > bare.g + 50
}

test "the piers are bright, and last year's bridge is faint" {
  tab = open_valley()
  valley = known_valley()
  (bridge, ghost) = (Stage(valley).structure, Structure.of_ghost(valley.river.ghosts[0]))
  ghost_stones = List.filled_by(8, i => ghost.stone(189 - 4 * i))
  solid = brightness(tab, List.filled_by(8, i => bridge.stone(35 - 4 * i)))
  faint = brightness(tab, ghost_stones)
  empty = brightness(tab, ghost_stones.map(at => at - Point(0.0, 200.0)))
  expect solid > faint + 20 and faint > empty + 10
}

// Whether a ghost's faint label is centered on a point, at the slant of its deck.
fn has_label(tab: BrowserTab, text: Str, center: Point, ghost: Structure) -> Bool {
  strokes = letters_of(text, Point(0.0, 5.0), 1.0)
    .flat_map(it => it)
    .map(at => center + at.turned(ghost.tilt()) * ghost.scale())
  shows(tab, strokes, nearby, pixel => pixel.r > 75, pits: 1)
}

test "in year 4's autumn, the newest ghost's label is out of the way of the trolls' sums" {
  set_time_limit(180s)
  var page = Mirror(12)

  // Just before dusk the sums have faded, so any chalk here is a label's.
  page.gallop(163)
  page.amble(2)
  zoom_in(page.tab)
  wait(250ms)
  expect text_of(page.tab, ".date") == "Year 4, autumn, day 1 of 2"
  ghost = Structure.of_ghost(page.valley.river.ghosts[3])
  over_deck =
    ghost.point(0.0, ghost.height()) + Point(0.0, -53.0).turned(ghost.tilt()) * ghost.scale()
  expect over_deck.x < 470.0 and not has_label(page.tab, "year 3: 24 goats", over_deck, ghost)
  moved = epitaphs.place(page.valley.river.ghosts, page.valley.river.ford)[0].center
  expect moved.distance_to(over_deck) < 60.0
    and has_label(page.tab, "year 3: 24 goats", moved, ghost)
}

test "two ghosts of one year each have a label, even the one whose deck is in the river" {
  tab = open_valley(seed: 1)
  zoom_in(tab)
  wait(250ms)
  river = known_valley(seed: 1).river
  labels = epitaphs.place(river.ghosts, river.ford)
  expect labels.map(label => label.text) == ["year 1: 0 goats", "year 1: 22 goats"]
  expect labels[0].center.y - labels[1].center.y > 30.0
  for i, label in labels {
    ghost = Structure.of_ghost(river.ghosts[1 - i])
    expect has_label(tab, label.text, label.center, ghost)
    expect not has_label(tab, label.text, label.center - Point(0.0, 30.0), ghost)
  }
}

test "the stones in the ford and in a mouth are drawn" {
  tab = open_valley()
  valley = known_valley()
  stage = Stage(valley)
  for pile in [valley.river.stones.bed[247..], valley.river.stones.mouths[duchess][..]] {
    expect brightness(tab, pile.map(stone => stage.stone(stone).at)) > 90
  }
}
