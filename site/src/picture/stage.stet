// Where everything that moves is on the slate just now. The valley moves a stone in an instant, so
// the stage remembers enough to show it flying there.
import math { pi }
import ../rules/land
import ../rules/river { Reach }
import ../rules/stones { GoatId, Place, Stone, stone_count }
import ../rules/valley { Valley }
import ./ford_sign { FordSign }
import ./layout
import ./point { Point, noise, wobble }
import ./pose { Pose, pose_of }
import ./structure { Structure, courses_for }
import ./wreck { Wreck }

// Where a stone belongs.
data Berth { stone: Stone, place: Place, at: Point, scale: F64 }

// `flown` runs from 0 to 1 as a stone flies to its berth.
pub data ShownStone { place: Place, at: Point, scale: F64, took_off: Point, flown: F64 = 1.0 }

pub type Stage {
  pub readonly structure: Structure,
  pub readonly wreck: Wreck?,
  pub readonly poses: List<Pose>,
  pub readonly ford_sign: FordSign,
  // In order of their numbers.
  stones: List<ShownStone>,
  // This eases toward the valley's strain, so that the bridge doesn't jump as a goat steps on.
  strain: F64,
  tick: Int,
  ford: Reach,
}

pub fn Stage.new(valley: Valley) -> Stage {
  strain = F64(valley.strain().total())
  wreck = Wreck.recall(valley.river)
  structure = wreck?.deck(valley.time)
    else Structure.of_valley(valley, courses_for(valley.river.stones.piers.size), strain)
  poses = valley.goats.map(goat => pose_of(goat, none, structure, wreck, valley.time))
  stones = berths(valley, structure, poses).sorted_by(berth => berth.stone).map(berth => {
    ShownStone { place: berth.place, at: berth.at, scale: berth.scale, took_off: berth.at }
  })

  ford_sign = FordSign(valley.river, poses)
  Stage {
    structure,
    wreck,
    poses,
    ford_sign,
    stones,
    strain,
    tick: valley.time.tick,
    ford: valley.river.ford,
  }
}

pub fn Stage.stone(self, stone: Stone) -> ShownStone { @stones[stone - 1] }

// The goat that shows at a point, which is the last to be drawn there.
pub fn Stage.goat_at(self, point: Point) -> GoatId? {
  var found: GoatId? = none
  for id, pose in @poses {
    if found is some(front) and @poses[front].along > pose.along { continue }
    if pose.covers(point) { found = id }
  }

  found
}

// The goat nearest to a point, if it's within `reach`.
pub fn Stage.goat_near(self, point: Point, reach: F64) -> GoatId? {
  GoatId.of(try nearest(@poses.map(pose => pose.middle()), point, reach))
}

pub fn Stage.stone_near(self, point: Point, reach: F64) -> Stone? {
  Stone.of(1 + try nearest(@stones.map(shown => shown.at), point, reach))
}

fn nearest(points: [Point], to: Point, reach: F64) -> Int? {
  var found: Int? = none, distance = reach
  for index, point in points {
    if point.distance_to(to) < distance { (found, distance) = (index, point.distance_to(to)) }
  }

  found
}

// Catches up with the valley.
pub fn Stage.follow(edit self, valley: Valley) {
  ticks = F64(valley.time.tick - @tick)
  if ticks == 0.0 { return }

  if valley.river.collapsed_at is some(time) and @wreck?.time != time {
    @wreck = Wreck { stood: @structure, time }
  }

  // The deck is lifted as the stones arrive under it.
  arrived = @stones.count(shown => shown.place == :pier and shown.flown > 0.75)
  shortfall = courses_for(arrived) - @structure.courses
  @strain += (F64(valley.strain().total()) - @strain) * min(ticks / 30.0, 1.0)
  courses = @structure.courses + shortfall * min(ticks / 12.0, 1.0)
  @structure = @wreck?.deck(valley.time) else Structure.of_valley(valley, courses, @strain)
  @poses = valley.goats.map(goat => pose_of(goat, @poses[goat.id], @structure, @wreck, valley.time))
  @ford_sign.follow(valley.river, @poses, min(ticks / 12.0, 1.0))
  for berth in berths(valley, @structure, @poses) {
    edit shown = @stones[berth.stone - 1]
    if shown.place != berth.place or @ford != valley.river.ford {
      (shown.place, shown.took_off, shown.flown) = (berth.place, shown.at, 0.0)
    }

    shown.fly(berth, ticks)
  }

  (@tick, @ford) = (valley.time.tick, valley.river.ford)
}

fn ShownStone.fly(edit self, berth: Berth, ticks: F64) {
  (@at, @scale) = (berth.at, berth.scale)
  if @flown == 1.0 { return }

  // Each stone takes its own time and its own curve, so that a falling pier scatters.
  distance = @took_off.distance_to(berth.at)
  flight_time = (14.0 + distance / 3.2) * (0.7 + 0.7 * noise(berth.stone, 90))
  @flown = min(@flown + ticks / flight_time, 1.0)
  swerve = Point(0.22 * distance * wobble(berth.stone, 91) * (@flown * pi).sin(), 0.0)
  @at = @took_off.leap(berth.at, @flown, 20.0 + 0.3 * distance * noise(berth.stone, 92)) + swerve
}

fn berths(valley: Valley, structure: Structure, poses: [Pose]) -> List<Berth> {
  var all = List<Berth>()
  for i, stone in valley.river.stones.bed { all.push(in_ford(stone, i, valley.river.ford)) }
  for i, stone in valley.river.stones.piers {
    all.push(Berth { stone, place: :pier, at: structure.stone(i), scale: structure.scale() })
  }

  for goat in valley.goats {
    scale = 0.85 * layout.scale_at(goat.spot.along)
    for i, stone in valley.river.stones.mouths[goat.id] {
      teeter = 0.55 * F64(i) * (3.0 * valley.time.seconds() + F64(goat.id) - 0.16 * F64(i)).sin()
      at = poses[goat.id].mouth() + Point(teeter, -9.0 * F64(i)) * scale
      all.push(Berth { stone, place: :mouth(goat.id), at, scale })
    }
  }

  all
}

// The top of the pile is in midstream, so a channel opens there as the stones are taken.
fn in_ford(stone: Stone, index: Int, ford: Reach) -> Berth {
  along = land.along(ford) + 170.0 * ((0.618 * F64(index / 2)).floor_mod(1.0) - 0.5)
  side = if index % 2 == 0 { -1.0 } else { 1.0 }
  across = side * (0.96 - 0.94 * F64(index) / F64(stone_count)) + 0.03 * wobble(index, 93)
  at = layout.midstream(along) + Point(across * layout.half_width(along), 0.0)
  Berth { stone, place: :river, at, scale: 0.7 * layout.scale_at(along) }
}
