import ../helpers { known_valley }
import ../rules/calendar
import ../rules/stones { GoatId }
import ../rules/valley { Valley }
import ./area { Area }
import ./margins
import ./stage { Stage }
import ./trolls

test "wherever a stone is, its tag is beside it and on the slate" (x: u16, y: u16) {
  stone = Point(F64(x % 1401), F64(y % 901))
  origin = tag_origin(stone)
  expect origin.x + 146.0 < layout.width and origin.y - 48.0 > 0.0
  expect origin == stone or stone.x > 1250.0 or stone.y < 52.0
  expect origin.distance_to(stone) < 160.0
}

// A bubble's outline reaches 97 to either side of its center, and 88 up and down.
fn expect_fair_bubble(thinker: Point) {
  center = bubble_center(thinker)
  drawn = Area.around(center, Point(97.0, 88.0))
  expect not (margins.areas + trolls.areas).any(theirs => drawn.overlaps(theirs))
  expect drawn.left >= 0.0 and drawn.top >= 0.0 and drawn.right <= 1400.0 and drawn.bottom <= 900.0

  // It's beside its goat, and not on top of it.
  expect not drawn.overlaps(Area.around(thinker, Point(30.0, 30.0)))
  expect drawn.overlaps(Area.around(thinker, Point(180.0, 180.0)))
}

test "every goat's bubble is beside it, on the slate, and clear of the trolls' work" (seed: u16) {
  var valley = Valley(seed), stage = Stage(valley)
  for tick in 0..3 * calendar.year_length {
    valley.step()
    if tick % 90 != 0 { continue }
    stage.follow(valley)
    for pose in stage.poses { expect_fair_bubble(pose.middle()) }
  }
}

test "so is the bubble of a goat anywhere on the ground, or anywhere that a bridge could be" {
  for x in 0..=1400 by 10 {
    for y in (if 380 <= x <= 1150 { 50 } else { 460 })..=900 by 10 {
      expect_fair_bubble(Point(F64(x), F64(y)))
    }
  }
}

test "a bubble with nothing in its way is above its goat" {
  expect bubble_center(Point(700.0, 700.0)) == Point(640.0, 540.0)
}

// Where a bubble is at each tick, as its goat goes along a path.
fn trail_of(path: [Point]) -> List<Point> { path.map(bubble_center) }

// The path of each goat, from the tick on which a page opens.
fn paths_in(seed: Int, ticks: Int) -> List<List<Point>> {
  var valley = known_valley(seed: seed), stage = Stage(valley)
  var paths = stage.poses.map(pose => List.filled(1, pose.middle()))
  for _ in 0..ticks {
    valley.step()
    stage.follow(valley)
    for id, pose in stage.poses { paths[id].push(pose.middle()) }
  }

  paths
}

// The ticks on which a bubble moves by more than 60.
fn jumps_in(trail: [Point]) -> List<Int> {
  List
    .filled_by(trail.size, tick => tick)
    .filter(tick => tick > 0 and trail[tick].distance_to(trail[tick - 1]) > 60.0)
}

const gruff: GoatId = 0

test "Gruff's bubble jumps once at most as he passes below the west troll" {
  (seed, from, to) = each((10, 188, 204), (35, 1064, 1083))
  expect jumps_in(trail_of(paths_in(seed, to)[gruff])).count(tick => tick >= from) <= 1
}
