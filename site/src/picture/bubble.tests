import random
import test_tabs
import ../helpers { Mirror, color_near, open_valley, text_of, touch }
import ../rules/calendar
import ../rules/fixtures { biscuit, duchess, gruff, known_valley }
import ../rules/valley { Valley }
import ./pixels { has_digits, has_words, points_on, zoom_in }
import ./stage { Stage }
import ./target

// How far the chalk goes to either side of a bubble's center, and up and down.
const drawn_reach = Point(97.0, 88.0)

test "a bubble's outline fits the room that's kept for it, and nearly fills that" {
  chalked = points_on(outline.replace("Z", ""))
  (wide, high) =
    (chalked.map(at => at.x.abs()).max() else 0.0, chalked.map(at => at.y.abs()).max() else 0.0)
  expect reach.x - 10.0 < wide <= drawn_reach.x <= reach.x
  expect reach.y - 10.0 < high <= drawn_reach.y <= reach.y
}

fn expect_fair_bubble(thinker: Point, center: Point) {
  drawn = Area.around(center, drawn_reach)
  expect not (margins.areas + trolls.areas).any(theirs => drawn.overlaps(theirs))
  expect drawn.left >= 0.0 and drawn.top >= 0.0 and drawn.right <= 1400.0 and drawn.bottom <= 900.0

  // It's beside its goat, and not on top of it.
  expect not drawn.overlaps(Area.around(thinker, Point(30.0, 30.0)))
  expect drawn.overlaps(Area.around(thinker, Point(180.0, 180.0)))
}

test "every goat's bubble is beside it, on the slate, and clear of the trolls' work" (seed: u16) {
  var valley = Valley(seed), stage = Stage(valley)
  for tick in 0..3 * calendar.year_length {
    valley.step()
    if tick % 90 != 0 { continue }
    stage.follow(valley)
    for pose in stage.poses {
      expect_fair_bubble(pose.middle(), Bubble(pose.middle()).center)
    }
  }
}

test "so is the bubble of a goat anywhere on the ground, or anywhere that a bridge could be" {
  for x in 0..=1400 by 10 {
    for y in (if 380 <= x <= 1150 { 50 } else { 460 })..=900 by 10 {
      thinker = Point(F64(x), F64(y))
      expect_fair_bubble(thinker, Bubble(thinker).center)
    }
  }
}

test "a bubble with nothing in its way is above its goat" {
  expect Bubble(Point(700.0, 700.0)).center == Point(640.0, 540.0)
}

// Where a bubble is at each tick, as its goat goes along a path.
fn trail_of(path: [Point]) -> List<Point> {
  var bubble = Bubble(path[0]), trail = List<Point>()
  for thinker in path {
    bubble.follow(thinker, 1)
    trail.push(bubble.center)
  }

  trail
}

// A visitor nudges the goats, and sketches clover anywhere.
fn meddle(edit valley: Valley, edit rng: random.Rng) {
  if valley.time.tick % 20 == 0 { valley.nudge(rng.below(8)) }
  if valley.time.tick % 300 != 0 { return }
  target.sketch_at(edit valley, Point(1400.0 * rng.float(), 470.0 + 430.0 * rng.float()))
}

// The path of each goat. `visit` has the valley before each tick.
fn paths_in(take valley: Valley, ticks: Int, visit: fn(edit Valley)) -> List<List<Point>> {
  var stage = Stage(valley)
  var paths = stage.poses.map(pose => List.filled(1, pose.middle()))
  for _ in 0..ticks {
    visit(edit valley)
    valley.step()
    stage.follow(valley)
    for id, pose in stage.poses { paths[id].push(pose.middle()) }
  }

  paths
}

fn paths_left_alone(seed: Int, ticks: Int) -> List<List<Point>> {
  paths_in(known_valley(seed: seed), ticks, (edit _) => {})
}

// The ticks on which a bubble moves by more than 60.
fn jumps_in(trail: [Point]) -> List<Int> {
  List
    .filled_by(trail.size, tick => tick)
    .filter(tick => tick > 0 and trail[tick].distance_to(trail[tick - 1]) > 60.0)
}

test "Gruff's bubble jumps once at most as he passes below the west troll" {
  (seed, from, to) = each((10, 188, 204), (35, 1064, 1083))
  expect jumps_in(trail_of(paths_left_alone(seed, to)[gruff])).count(tick => tick >= from) <= 1
}

// If it jumps twice within a second, the second jump takes it no nearer to where it first was.
fn expect_readable_bubble(path: [Point]) {
  trail = trail_of(path)
  for tick, center in trail { expect_fair_bubble(path[tick], center) }
  jumps = jumps_in(trail)
  for away in jumps {
    was = trail[away - 1]
    for next in jumps.filter(tick => away < tick <= away + 60) {
      expect trail[next].distance_to(was) >= trail[next - 1].distance_to(was)
    }
  }
}

test "in valleys 1 to 12, no goat's bubble jumps away and back within a second, or strays" {
  set_time_limit(120s)
  for path in paths_left_alone(each(1..=12), 3000) { expect_readable_bubble(path) }
}

test "nor does one in any valley, at any time of a year of clover and nudges" (seed: u16) {
  var valley = known_valley(seed: seed), rng = random.new(seed)
  for _ in 0..rng.below(calendar.year_length) {
    meddle(edit valley, edit rng)
    valley.step()
  }

  for path in paths_in(valley, 300, (edit now) => meddle(edit now, edit rng)) {
    expect_readable_bubble(path)
  }
}

test "nor does the bubble of a goat that rocks to and fro, wherever it is" {
  set_time_limit(120s)
  for x in 60..=1340 by 40 {
    for y in (if 400 <= x <= 1130 { 70 } else { 480 })..=880 by 40 {
      expect_readable_bubble(List.filled_by(90, tick => {
        Point(F64(x), F64(y)) + Point((F64(tick) / 4.0).sin(), (F64(tick) / 7.0).sin()) * 20.0
      }))
    }
  }
}

test "a bubble that has made way for a troll glides back above its goat" {
  start = each(60.0, 1340.0)
  path =
    List.filled_by(300, tick => Point(start, 560.0).toward(Point(700.0, 700.0), F64(tick) / 299.0))
  trail = trail_of(path)
  expect trail[0].y > 500.0 and jumps_in(trail).is_empty()
  expect trail[299].distance_to(Point(640.0, 540.0)) < 0.001
}

test "a bubble keeps up with its goat at a trot or a gallop, and on a slow screen" {
  set_time_limit(120s)
  ticks = each(3, 10, 150)
  for path in paths_left_alone(each(1, 5), 4500) {
    var bubble = Bubble(path[0])
    for tick in ticks..path.size by ticks {
      bubble.follow(path[tick], ticks)
      expect_fair_bubble(path[tick], bubble.center)
    }
  }
}

// Where a goat's bubble appears when it's first chosen.
fn bubble_of(stage: Stage, goat: Int) -> Point { Bubble(stage.poses[goat].middle()).center }

test "a goat's thought bubble gives its hunger, price and depth" with test_tabs {
  tab = open_valley()
  zoom_in(tab)
  first_row = bubble_of(Stage(known_valley()), biscuit) + Point(48.0, -20.0)
  expect not has_digits(tab, "26", first_row, 1.1)
  tab.click("Biscuit")
  for row, figure in ["26", "11", "5"] {
    expect has_digits(tab, figure, first_row + Point(0.0, 24.0 * F64(row)), 1.1)
  }
}

test "a goat's thought bubble doesn't call the flood 3 deep" with test_tabs {
  set_time_limit(120s)
  var page = Mirror(2)
  page.watch(duchess)
  page.gallop(49)
  zoom_in(page.tab)
  first_row = page.bubble() + Point(48.0, -20.0)
  expect page.valley.goats[duchess].sum.water == :flood
    and has_digits(page.tab, "26", first_row, 1.1)
  expect not has_digits(page.tab, "3", first_row + Point(0.0, 48.0), 1.1)
}

test "a bubble says pay the toll until its goat is off the bridge, and then paid the toll"
    with test_tabs {
  set_time_limit(120s)
  var page = Mirror(11)
  zoom_in(page.tab)
  page.watch(gruff)
  for (frames, doing, said) in [
    (0, "Fetching stones from the ford: 0 of 13.", "pay the toll"),
    (24, "Paid 13, and isn't looking down.", "pay the toll"),
    (27, "Paid 13, and reached the west bank.", "paid the toll"),
  ] {
    page.amble(frames)
    expect text_of(page.tab, ".doing") == doing
    center = page.bubble()
    for words in ["pay the toll", "paid the toll"] {
      expect has_words(page.tab, words, center + Point(0.0, 60.0), 1.25) == (words == said)
    }

    for row, figure in ["30", "13", "10"] {
      expect has_digits(page.tab, figure, center + Point(48.0, 24.0 * F64(row) - 20.0), 1.1)
    }
  }
}

test "Gruff's bubble holds steady below the west troll, even if he's chosen again" with test_tabs {
  set_time_limit(180s)
  var page = Mirror(10)
  page.watch(gruff)
  page.amble(12)
  zoom_in(page.tab)
  for tick in 181..=196 {
    page.tick()
    if tick >= 191 {
      expect has_words(page.tab, "Gruff", page.bubble() - Point(0.0, 48.0), 1.3)
    }
  }

  page.tab.click("Trolls")
  touch(page.tab, page.stage.poses[gruff].middle())
  expect text_of(page.tab, ".working h2") == "Gruff is sensible"
  expect bubble_of(page.stage, gruff).distance_to(page.bubble()) > 10.0
  expect has_words(page.tab, "Gruff", page.bubble() - Point(0.0, 48.0), 1.3)
}

test "on the first night, Gruff's bubble covers neither the west troll nor its graph"
    with test_tabs {
  set_time_limit(120s)
  var page = Mirror(11)
  page.amble(51)
  expect page.stage.poses[gruff].gait == :sleeping
  face_and_graph = [
    Point(178.0, 382.0), Point(205.0, 360.0), Point(250.0, 296.0), Point(370.0, 296.0),
  ]
  before = face_and_graph.map(at => color_near(page.tab, at))
  page.tab.click("Gruff")
  expect face_and_graph.map(at => color_near(page.tab, at)) == before
}
