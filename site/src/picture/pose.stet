// Where a goat is on the slate, and how it's holding itself.
import math { pi }
import ../rules/calendar { Time }
import ../rules/goat { Goat }
import ../rules/land { Spot, ladder_foot }
import ../rules/sum { deepest_wade }
import ./area { Area }
import ./layout
import ./point { Point, progress }
import ./structure { Structure }
import ./wreck { Wreck, drop_length, splash_length }

// `nod` is how far the head is bowed.
pub table Gait | nod: F64 {
  standing     | 0.0
  walking      | 0.0
  eating       | 1.4
  sleeping     | 0.75
  sliding      | -0.3
}

pub data Pose {
  feet: Point,
  // A goat that's further downstream is drawn in front.
  along: F64,
  scale: F64,
  gait: Gait,
  // 1 for a goat that faces east, and -1 for west.
  facing: F64,
  tilt: F64 = 0.0,
  // How much of it is under water, before scaling.
  sunk: F64 = 0.0,
  // Runs from 0 to 1 as its splash rises and falls, if it has dropped into the river.
  splash: F64 = 0.0,
}

// Gruff is the biggest, and Pip is a kid.
const sizes = [1.25, 1.15, 1.1, 1.05, 1.05, 1.05, 1.1, 0.85]

pub fn Pose.middle(self) -> Point { @feet + Point(@tilt.sin(), -@tilt.cos()) * (28.0 * @scale) }
pub fn Pose.mouth(self) -> Point { @feet + Point(46.0 * @facing, -43.0) * @scale }

// A goat is lowered into the water to wade, and on to the grass to sleep.
pub fn Pose.lowered(self) -> F64 {
  if @gait == :sleeping { 13.0 } else { @sunk }
}

// The room that a goat's body and head take on level ground.
pub fn Pose.area(self) -> Area { Area.around(@middle(), Point(36.0, 30.0) * @scale) }

// Where the head turns, on a goat that faces east with its feet at the origin.
pub const neck = Point(15.0, -30.0)

// Whether a point of the slate is on the goat's body or head, above any water.
pub fn Pose.covers(self, point: Point) -> Bool {
  upright = (point - @feet).turned(-@tilt) * (1.0 / @scale)
  on_figure = Point(upright.x * @facing, upright.y - @lowered())
  is_on_body = (on_figure.x / 26.0).hypot((on_figure.y + 25.0) / 15.0) < 1.0
  is_on_head = (on_figure - neck).turned(-@gait.nod).distance_to(Point(14.0, -13.0)) < 14.0
  upright.y < 2.0 and (is_on_body or is_on_head)
}

// `earlier` is the goat's last pose, which tells whether it's moving and which way.
pub fn pose_of(
  goat: Goat,
  earlier: Pose?,
  structure: Structure,
  wreck: Wreck?,
  time: Time,
) -> Pose {
  // Wherever a goat is on its bank, it's drawn with its feet at least 40 from either side. No
  // claim says that its spot is a real number, so that's left to the tests.
  claim if goat.task is not :crossing(_, _) and not result.feet.x.is_nan() {
    40.0 <= result.feet.x <= 1360.0
  }

  pose = Pose {
    feet: layout.point_of(goat.bank, goat.spot),
    along: goat.spot.along,
    scale: sizes[goat.id] * layout.scale_at(goat.spot.along),
    gait: :walking,
    facing: -layout.side(goat.bank),
  }

  :crossing(passage, length) = goat.task else return on_land(goat, pose, earlier else pose, time)
  share = F64(goat.ticks_at_task) / F64(length)
  feet = pose.feet.toward(layout.point_of(goat.bank.other(), goat.spot), share)
  match passage {
    :bridge => on_bridge(goat, pose, structure, share)
    :ice => Pose { ..pose, feet, gait: if 0.35 < share < 0.75 { :sliding } else { :walking } }
    :swim => {
      collapse = wreck else panic("a goat only swims after a collapse")
      overboard(goat, pose, collapse, collapse.age(time), F64(length))
    }
    :ford => {
      // At the deepest that a goat will wade, only its head shows.
      sunk = 42.0 * F64(goat.sum.depth) / F64(deepest_wade) * min(1.6 * (share * pi).sin(), 1.0)
      Pose { ..pose, feet, sunk }
    }
  }
}

fn on_land(goat: Goat, pose: Pose, earlier: Pose, time: Time) -> Pose {
  moved = pose.feet - earlier.feet
  facing = if moved.x.abs() > 0.3 { moved.x.sign() } else { earlier.facing }
  if pose.feet != earlier.feet { return Pose { ..pose, facing } }
  if goat.task.needs_stones() { return Pose { ..pose, gait: :standing } }
  gait: Gait = if time.is_night() {
    :sleeping
  } else if goat.chewing > 0 {
    :eating
  } else {
    :standing
  }

  Pose { ..pose, facing, gait }
}

// Up one ladder, along the deck and down the other, at an even pace.
fn on_bridge(goat: Goat, pose: Pose, structure: Structure, share: F64) -> Pose {
  (near, far) = (goat.bank, goat.bank.other())
  legs = [
    (structure.ladder_foot(near), structure.deck_end(near)),
    (structure.deck_end(near), structure.deck_end(far)),
    (structure.deck_end(far), structure.ladder_foot(far)),
  ]

  var distance = share * legs.sum(((from, to)) => from.distance_to(to))
  for (from, to) in legs {
    length = from.distance_to(to)
    if distance <= length {
      tilt = if pose.facing > 0.0 { from.angle_to(to) } else { to.angle_to(from) }
      return Pose { ..pose, feet: from.toward(to, distance / length), tilt }
    }

    distance -= length
  }

  Pose { ..pose, feet: structure.ladder_foot(far) }
}

// It drops from where it was, `age` ticks ago. Then it swims, a little downstream of the deck, and
// climbs out in time to land where it would have. One that was all but over drops on to the bank.
fn overboard(goat: Goat, pose: Pose, wreck: Wreck, age: F64, length: F64) -> Pose {
  (far, left) = (goat.bank.other(), length - F64(goat.ticks_at_task))
  start = on_bridge(goat, pose, wreck.stood, 1.0 - (age + left) / length)
  drop = min(drop_length, 0.4 * (age + left))

  // These are measured from the far bank, so the river is where `out` is negative.
  scale = layout.scale_at(pose.along)
  below = (layout.edge(far, pose.along).x - start.feet.x) * -pose.facing / scale
  dropped_in = below.clamp(35.0 - 2.0 * layout.half_width(pose.along) / scale, -35.0)
  swim_length = age + left - drop

  // It trots up the bank, or bolts if it's short of time.
  (to_go, pace) = (min(left, swim_length), (200.0 / swim_length).clamp(2.7, 9.0))
  out = max(dropped_in * to_go / swim_length, ladder_foot - pace * to_go)
  lane = min(50.0 + 7.0 * F64(goat.id), swim_length)
  along = pose.along + lane * progress(out, ladder_foot, -20.0)
  feet = layout.point_of(far, Spot { out, along })
  if age < drop { return falling(Pose { ..start, along }, feet, age, drop) }

  splash = progress(age, drop, drop + splash_length)
  sunk = (26.0 + 16.0 * (pi * splash).sin()) * progress(out, 5.0, -10.0)
  Pose { ..pose, feet, along, sunk, splash: if sunk > 0.0 { splash } else { 0.0 } }
}

// A goat that's over dry land is thrown sideways.
fn falling(start: Pose, end: Point, age: F64, drop: F64) -> Pose {
  (way, share) = (end - start.feet, age / drop)
  hop = min(0.4 * way.x.abs(), drop) * (pi * share).sin()
  Pose {
    ..start,
    feet: start.feet + Point(way.x * share, way.y * share * share - hop),
    gait: :sliding,
    tilt: start.tilt * (1.0 - share) + 0.6 * start.facing * (pi * share).sin(),
  }
}
