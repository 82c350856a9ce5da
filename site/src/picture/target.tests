import random
import ../rules/calendar
import ../rules/fixtures { known_valley }
import ../rules/land { Bank, Spot }
import ../rules/meadow { Meadow }
import ../rules/valley { Valley }
import ./pose { Pose }

test "clouds go in the sky and clover on the banks" {
  expect medium_at(Point(700.0, 100.0)) == :cloud and medium_at(Point(5.0, 895.0)) == :clover
  expect medium_at(layout.midstream(500.0)) is none and medium_at(Point(-1.0, 100.0)) is none
}

test "clover goes on the bank and not in the water, at the river's two ends as well" {
  expect medium_at(Point(480.0, 504.0)) == :clover
  expect medium_at(Point(1018.0, 896.0)) is none
}

test "every point of the ground sketches on the bank that's drawn there, and the water on neither" {
  for y in 500..=900 by 2 {
    along = layout.along_at(F64(y))
    (west, east) = (layout.edge(:west, along).x, layout.edge(:east, along).x)
    for x in 0..=1400 by 2 {
      drawn: Bank? = if F64(x) < west { :west } else if F64(x) > east { :east } else { none }
      expect plot_near(Point(F64(x), F64(y)))?.0 == drawn
    }
  }
}

fn expect_in_sight(feet: Point) { expect 40.0 <= feet.x <= 1360.0 }

test "wherever clover is sketched, the goats that eat it are on dry land and on the slate" {
  var rng = random.new(1)
  for x in 0..=1400 by 20 {
    for y in 480..=900 by 20 {
      (bank, spot) = plot_near(Point(F64(x), F64(y))) else continue
      var meadow = Meadow(edit rng)
      for _ in 0..30 { meadow.sketch(bank, spot) }
      for goat in 0..8 {
        seat = meadow.pick_spot(goat, bank, spot, edit rng)
        feet = layout.point_of(bank, seat)
        expect seat.out > 0.0 and layout.horizon < feet.y < height
        expect_in_sight(feet)
      }
    }
  }
}

// A walk bends with the river, so it can leave the slate even though both its ends are on it.
test "every walk between the outermost seats stays on the slate" {
  bank = each(Bank.west, Bank.east)
  var rng = random.new(1), seats = List<Spot>()
  for y in 480..=900 by 20 {
    (_, spot) = plot_near(Point(width * F64(Int(bank)), F64(y))) else panic("that's on a bank")
    var meadow = Meadow(edit rng)
    for _ in 0..30 { meadow.sketch(bank, spot) }
    for goat in 0..8 { seats.push(meadow.pick_spot(goat, bank, spot, edit rng)) }
  }

  for from in seats {
    for to in seats {
      var spot = from
      while spot != to {
        spot = spot.toward(to, 20.0)
        expect_in_sight(layout.point_of(bank, spot))
      }
    }
  }
}

test "goats that go between two sketches at the east edge stay in sight" {
  var valley = Valley(2)
  for tick in 0..2 * calendar.year_length {
    corner = Point(1390.0, if tick % 1200 == 0 { 590.0 } else { 860.0 })
    if tick % 600 == 0 and plot_near(corner) is some((bank, spot)) {
      valley.sketch_clover(bank, spot)
    }

    valley.step()
    for goat in valley.goats { expect_in_sight(layout.point_of(goat.bank, goat.spot)) }
  }
}

test "after a tap at the east bank's top right corner, every goat stays in sight" {
  var valley = known_valley(seed: each(840, 196, 953)), stage = Stage(valley)
  (before, corner) = (valley.meadow.clover(:east), Point(1390.0, 520.0))
  (bank, spot) = plot_near(corner) else panic("that's on a bank")
  valley.sketch_clover(bank, spot)
  expect target_at(stage, corner) == :blank(:clover) and valley.meadow.clover(:east) == before + 6
  for _ in 0..2400 {
    valley.step()
    stage.follow(valley)
    for pose in stage.poses { expect_in_sight(pose.feet) }
  }
}

test "every goat can be seen and touched, whatever is sketched along the edges" (seed: u16) {
  var valley = Valley(seed), stage = Stage(valley), rng = random.new(seed)
  for tick in 0..calendar.year_length {
    if rng.below(400) == 0 {
      edge = Point(width * F64(rng.below(2)), 470.0 + 430.0 * rng.float())
      if plot_near(edge) is some((bank, spot)) { valley.sketch_clover(bank, spot) }
    }

    if rng.below(100) == 0 { valley.nudge(rng.below(8)) }
    valley.step()
    if tick % 30 != 0 { continue }
    stage.follow(valley)
    for pose in stage.poses {
      expect_in_sight(pose.feet)
      expect 0.0 < pose.feet.y < height and target_at(stage, pose.middle()) is some(:goat(_))
    }
  }
}

// Where goats.stet draws an eye, a nose, a shoulder and a rump, unless they're under water.
fn features(pose: Pose) -> List<Point> {
  (nod, lowered) = match pose.gait {
    :eating => (1.4, 0.0)
    :sleeping => (0.75, 13.0)
    :sliding => (-0.3, 0.0)
    :walking | :standing => (0.0, pose.sunk)
  }

  face = [Point(14.5, -18.0), Point(25.0, -12.0)].map(at => Point(15.0, -30.0) + spun(at, nod))
  (face + [Point(16.0, -26.0), Point(-20.0, -26.0)])
    .filter(at => at.y + lowered < 0.0)
    .map(at => pose.feet + spun(Point(at.x * pose.facing, at.y + lowered), pose.tilt) * pose.scale)
}

fn spun(point: Point, turn: F64) -> Point {
  angle = point.y.atan2(point.x) + turn
  Point(angle.cos(), angle.sin()) * point.x.hypot(point.y)
}

test "a touch on any part of a goat finds that goat, or one that's in front of it" (seed: u16) {
  var valley = Valley(seed), stage = Stage(valley)
  for tick in 0..calendar.year_length {
    valley.step()
    if tick % 30 != 0 { continue }
    stage.follow(valley)
    for id, pose in stage.poses {
      for point in features(pose) {
        expect target_at(stage, point) is some(:goat(found))
          and stage.poses[found].along >= pose.along
          and features(stage.poses[found]).any(near => near.distance_to(point) < 35.0)
      }
    }
  }
}
