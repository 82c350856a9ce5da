import random
import ../helpers { known_valley }
import ../rules/calendar
import ../rules/stones { GoatId }
import ../rules/valley { Valley }
import ./area { Area }
import ./margins
import ./stage { Stage }
import ./target
import ./trolls

test "wherever a stone is, its tag is beside it and on the slate" (x: u16, y: u16) {
  stone = Point(F64(x % 1401), F64(y % 901))
  origin = tag_origin(stone)
  expect origin.x + 146.0 < layout.width and origin.y - 48.0 > 0.0
  expect origin == stone or stone.x > 1250.0 or stone.y < 52.0
  expect origin.distance_to(stone) < 160.0
}

// A bubble's outline reaches 97 to either side of its center, and 88 up and down.
fn expect_fair_bubble(thinker: Point, center: Point) {
  drawn = Area.around(center, Point(97.0, 88.0))
  expect not (margins.areas + trolls.areas).any(theirs => drawn.overlaps(theirs))
  expect drawn.left >= 0.0 and drawn.top >= 0.0 and drawn.right <= 1400.0 and drawn.bottom <= 900.0

  // It's beside its goat, and not on top of it.
  expect not drawn.overlaps(Area.around(thinker, Point(30.0, 30.0)))
  expect drawn.overlaps(Area.around(thinker, Point(180.0, 180.0)))
}

test "every goat's bubble is beside it, on the slate, and clear of the trolls' work" (seed: u16) {
  var valley = Valley(seed), stage = Stage(valley)
  for tick in 0..3 * calendar.year_length {
    valley.step()
    if tick % 90 != 0 { continue }
    stage.follow(valley)
    for pose in stage.poses {
      expect_fair_bubble(pose.middle(), bubble_center(pose.middle()))
    }
  }
}

test "so is the bubble of a goat anywhere on the ground, or anywhere that a bridge could be" {
  for x in 0..=1400 by 10 {
    for y in (if 380 <= x <= 1150 { 50 } else { 460 })..=900 by 10 {
      thinker = Point(F64(x), F64(y))
      expect_fair_bubble(thinker, bubble_center(thinker))
    }
  }
}

test "a bubble with nothing in its way is above its goat" {
  expect bubble_center(Point(700.0, 700.0)) == Point(640.0, 540.0)
}

// Where a bubble is at each tick, as its goat goes along a path.
fn trail_of(path: [Point]) -> List<Point> { path.map(bubble_center) }

// The path of each goat, from the tick on which a page opens. A visitor may nudge the goats, and
// sketch clover anywhere.
fn paths_in(seed: Int, ticks: Int, is_meddling: Bool = false) -> List<List<Point>> {
  var valley = known_valley(seed: seed), stage = Stage(valley), rng = random.new(seed)
  var paths = stage.poses.map(pose => List.filled(1, pose.middle()))
  for tick in 0..ticks {
    if is_meddling and tick % 20 == 0 { valley.nudge(rng.below(8)) }
    if is_meddling and tick % 300 == 0 {
      touch = Point(1400.0 * rng.float(), 470.0 + 430.0 * rng.float())
      if target.plot_near(touch) is some((bank, spot)) { valley.sketch_clover(bank, spot) }
    }

    valley.step()
    stage.follow(valley)
    for id, pose in stage.poses { paths[id].push(pose.middle()) }
  }

  paths
}

// The ticks on which a bubble moves by more than 60.
fn jumps_in(trail: [Point]) -> List<Int> {
  List
    .filled_by(trail.size, tick => tick)
    .filter(tick => tick > 0 and trail[tick].distance_to(trail[tick - 1]) > 60.0)
}

const gruff: GoatId = 0

test "Gruff's bubble jumps once at most as he passes below the west troll" {
  (seed, from, to) = each((10, 188, 204), (35, 1064, 1083))
  expect jumps_in(trail_of(paths_in(seed, to)[gruff])).count(tick => tick >= from) <= 1
}

// A bubble that jumped away and back within a second would jump twice in that time.
fn expect_readable_bubble(path: [Point]) {
  trail = trail_of(path)
  for tick, center in trail { expect_fair_bubble(path[tick], center) }
  jumps = jumps_in(trail)
  for i in 1..jumps.size { expect jumps[i] - jumps[i - 1] > 60 }
}

test "in valleys 1 to 12, no goat's bubble jumps twice in a second, or strays" {
  set_time_limit(120s)
  for path in paths_in(each(1..=12), 3000) { expect_readable_bubble(path) }
}

test "nor does one in any valley, through a year of clover and nudges" (seed: u16, goat: GoatId) {
  set_time_limit(120s)
  expect_readable_bubble(paths_in(seed, calendar.year_length, is_meddling: true)[goat])
}

test "nor does the bubble of a goat that rocks to and fro, wherever it is" {
  set_time_limit(120s)
  for x in 60..=1340 by 40 {
    for y in (if 400 <= x <= 1130 { 70 } else { 480 })..=880 by 40 {
      expect_readable_bubble(List.filled_by(90, tick => {
        Point(F64(x), F64(y)) + Point((F64(tick) / 4.0).sin(), (F64(tick) / 7.0).sin()) * 20.0
      }))
    }
  }
}
