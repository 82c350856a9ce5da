import ../rules/calendar
import ../rules/valley { Valley }
import ./area { Area }
import ./margins
import ./stage { Stage }
import ./trolls

test "wherever a stone is, its tag is beside it and on the slate" (x: u16, y: u16) {
  stone = Point(F64(x % 1401), F64(y % 901))
  origin = tag_origin(stone)
  expect origin.x + 146.0 < layout.width and origin.y - 48.0 > 0.0
  expect origin == stone or stone.x > 1250.0 or stone.y < 52.0
  expect origin.distance_to(stone) < 160.0
}

// A bubble's outline reaches 97 to either side of its center, and 88 up and down.
fn expect_fair_bubble(thinker: Point) {
  center = bubble_center(thinker)
  drawn = Area.around(center, Point(97.0, 88.0))
  expect not (margins.areas + trolls.areas).any(theirs => drawn.overlaps(theirs))
  expect drawn.left >= 0.0 and drawn.top >= 0.0 and drawn.right <= 1400.0 and drawn.bottom <= 900.0

  // It's beside its goat, and not on top of it.
  expect not drawn.overlaps(Area.around(thinker, Point(30.0, 30.0)))
  expect drawn.overlaps(Area.around(thinker, Point(180.0, 180.0)))
}

test "every goat's bubble is beside it, on the slate, and clear of the trolls' work" (seed: u16) {
  var valley = Valley(seed), stage = Stage(valley)
  for tick in 0..3 * calendar.year_length {
    valley.step()
    if tick % 90 != 0 { continue }
    stage.follow(valley)
    for pose in stage.poses { expect_fair_bubble(pose.middle()) }
  }
}

test "so is the bubble of a goat anywhere on the ground, or anywhere that a bridge could be" {
  for x in 0..=1400 by 10 {
    for y in (if 380 <= x <= 1150 { 50 } else { 460 })..=900 by 10 {
      expect_fair_bubble(Point(F64(x), F64(y)))
    }
  }
}

test "a bubble with nothing in its way is above its goat" {
  expect bubble_center(Point(700.0, 700.0)) == Point(640.0, 540.0)
}
