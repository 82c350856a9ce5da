import random
import ../rules/calendar
import ../rules/fixtures { known_valley }
import ../rules/land { Bank, Spot }
import ../rules/meadow { Meadow }
import ../rules/valley { Valley }
import ./pose { Pose }

test "clouds go in the sky and clover on the banks" {
  expect medium_at(Point(700.0, 100.0)) == :cloud and medium_at(Point(5.0, 895.0)) == :clover
  expect medium_at(layout.midstream(500.0)) is none and medium_at(Point(-1.0, 100.0)) is none
}

test "clover goes on the bank and not in the water, at the river's two ends as well" {
  expect medium_at(Point(480.0, 504.0)) == :clover
  expect medium_at(Point(1018.0, 896.0)) is none
}

test "every point of the ground sketches on the bank that's drawn there, and the water on neither" {
  for y in 500..=900 by 2 {
    along = layout.along_at(F64(y))
    (west, east) = (layout.edge(:west, along).x, layout.edge(:east, along).x)
    for x in 0..=1400 by 2 {
      drawn: Bank? = if F64(x) < west { :west } else if F64(x) > east { :east } else { none }
      expect plot_near(Point(F64(x), F64(y)))?.0 == drawn
    }
  }
}

test "clover lands where it's tapped, or as far in from the slate's edges as it has to" {
  (tap, landing) = each(
    (Point(1100.0, 700.0), Point(1100.0, 700.0)),
    (Point(1390.0, 520.0), Point(1207.0, 540.0)),
    (Point(1390.0, 700.0), Point(1279.0, 700.0)),
    (Point(1390.0, 890.0), Point(1178.0, 860.0)),
    (Point(5.0, 890.0), Point(120.0, 860.0)),
  )
  (bank, spot) = plot_near(tap) else panic("that's on a bank")
  drawn = layout.point_of(bank, spot)
  expect medium_at(tap) == :clover and Point(drawn.x.round(), drawn.y.round()) == landing
}

// Sketches clover as a tap would, if the point is on a bank.
pub fn sketch_at(edit valley: Valley, point: Point) {
  if plot_near(point) is some((bank, spot)) { valley.sketch_clover(bank, spot) }
}

fn expect_in_sight(feet: Point) { expect 40.0 <= feet.x <= 1360.0 and 0.0 < feet.y < height }

// The verge would hide a spot that's off the slate, so this also works out where it is without
// that.
fn expect_on_its_bank(bank: Bank, spot: Spot) {
  expect_in_sight(layout.point_of(bank, spot))
  shore = layout.edge(bank, spot.along)
  expect spot.out > 0.0 and shore.y > layout.horizon
  expect 0.0 < shore.x + layout.side(bank) * spot.out * layout.scale_at(spot.along) < width
}

// Where each goat sits to eat the clover from a tap.
fn seats_round(tap: Point, edit rng: random.Rng) -> List<(Bank, Spot)> {
  (bank, spot) = plot_near(tap) else return []
  var meadow = Meadow(edit rng)
  for _ in 0..30 { meadow.sketch(bank, spot) }
  List.filled_by(8, goat => (bank, meadow.pick_spot(goat, bank, spot, edit rng)))
}

test "wherever clover is sketched, the goats that eat it are on dry land and on the slate" {
  var rng = random.new(1)
  for x in 0..=1400 by 20 {
    for y in 480..=900 by 20 {
      for (bank, seat) in seats_round(Point(F64(x), F64(y)), edit rng) {
        expect_on_its_bank(bank, seat)
      }
    }
  }
}

test "so is every walk between the outermost seats, however it bends with the river" {
  side = each(0.0, width)
  var rng = random.new(1), seats = List<(Bank, Spot)>()
  for y in 480..=900 by 20 { seats.append(seats_round(Point(side, F64(y)), edit rng)) }
  expect seats.size == 22 * 8
  for (bank, from) in seats {
    for (_, to) in seats {
      var spot = from
      while spot != to {
        spot = spot.toward(to, 20.0)
        expect_on_its_bank(bank, spot)
      }
    }
  }
}

test "so are the goats of a valley with two sketches at the east edge" {
  var valley = Valley(2)
  for tick in 0..2 * calendar.year_length {
    if tick % 600 == 0 {
      sketch_at(edit valley, Point(1390.0, if tick % 1200 == 0 { 590.0 } else { 860.0 }))
    }

    valley.step()
    for goat in valley.goats { expect_on_its_bank(goat.bank, goat.spot) }
  }
}

fn expect_herd_in_reach(stage: Stage) {
  for pose in stage.poses {
    expect_in_sight(pose.feet)
    expect target_at(stage, pose.middle()) is some(:goat(_))
  }
}

// Here a walk that doesn't start at a sketch goes out as far as the verge.
test "after a tap at the east bank's top right corner, every goat can be seen and touched" {
  var valley = known_valley(seed: each(840, 196, 953)), stage = Stage(valley)
  (before, corner) = (valley.meadow.clover(:east), Point(1390.0, 520.0))
  sketch_at(edit valley, corner)
  expect target_at(stage, corner) == :blank(:clover) and valley.meadow.clover(:east) == before + 6
  for _ in 0..2400 {
    valley.step()
    stage.follow(valley)
    expect_herd_in_reach(stage)
  }
}

test "so can every goat in any valley, whatever is sketched along the edges" (seed: u16) {
  var valley = Valley(seed), stage = Stage(valley), rng = random.new(seed)
  for tick in 0..calendar.year_length {
    if rng.below(400) == 0 {
      sketch_at(edit valley, Point(width * F64(rng.below(2)), 470.0 + 430.0 * rng.float()))
    }

    if rng.below(100) == 0 { valley.nudge(rng.below(8)) }
    valley.step()
    if tick % 30 != 0 { continue }
    stage.follow(valley)
    expect_herd_in_reach(stage)
  }
}

// Where goats.stet draws an eye, a nose, a shoulder and a rump, unless they're under water.
fn features(pose: Pose) -> List<Point> {
  (nod, lowered) = match pose.gait {
    :eating => (1.4, 0.0)
    :sleeping => (0.75, 13.0)
    :sliding => (-0.3, 0.0)
    :walking | :standing => (0.0, pose.sunk)
  }

  face = [Point(14.5, -18.0), Point(25.0, -12.0)].map(at => Point(15.0, -30.0) + spun(at, nod))
  (face + [Point(16.0, -26.0), Point(-20.0, -26.0)])
    .filter(at => at.y + lowered < 0.0)
    .map(at => pose.feet + spun(Point(at.x * pose.facing, at.y + lowered), pose.tilt) * pose.scale)
}

fn spun(point: Point, turn: F64) -> Point {
  angle = point.y.atan2(point.x) + turn
  Point(angle.cos(), angle.sin()) * point.x.hypot(point.y)
}

test "a touch on any part of a goat finds that goat, or one that's in front of it" (seed: u16) {
  var valley = Valley(seed), stage = Stage(valley)
  for tick in 0..calendar.year_length {
    valley.step()
    if tick % 30 != 0 { continue }
    stage.follow(valley)
    for id, pose in stage.poses {
      for point in features(pose) {
        expect target_at(stage, point) is some(:goat(found))
          and stage.poses[found].along >= pose.along
          and features(stage.poses[found]).any(near => near.distance_to(point) < 35.0)
      }
    }
  }
}
