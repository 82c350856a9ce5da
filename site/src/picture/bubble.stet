// Where a thought bubble is. A goat may have room for it on either side, so a bubble remembers
// where it has been, or it would flicker between the two.
import math { pi, tau }
import ./area { Area, room_by_circling, room_by_sliding }
import ./layout
import ./margins
import ./point { Point }
import ./trolls

// Its shape, which callouts.stet draws round its center, and half the width and height of the room
// that this takes. A test checks that the one fits the other.
pub const outline = "M-84 -58Q-88 -84 -52 -78Q-26 -94 4 -80Q34 -94 56 -78Q92 -82 87 -50Q102 -26 89 -2Q102 26 88 48Q94 82 54 76Q26 90 0 77Q-30 90 -54 76Q-92 82 -87 48Q-102 24 -89 -4Q-102 -34 -84 -58Z"
const reach = Point(100.0, 90.0)

// How far a bubble can glide in a tick, both round its goat and toward it.
const speed = 20.0

// A bubble never comes nearer than `berth` to the middle of its goat. Its goal is `slack` further
// off, so that it sets out for a new place before it's squeezed out of the old one.
const berth = 35.0
const slack = 30.0

// `thinker` is the middle of its goat, and `goal` is where it's gliding to.
pub type Bubble { pub readonly center: Point, goal: Point, thinker: Point }

pub fn Bubble.new(thinker: Point) -> Bubble {
  goal = goal_for(thinker, usual_center(thinker))
  Bubble { center: goal, goal, thinker }
}

// It slides along whatever is in its way. If it's caught between that and its goat, it jumps to its
// goal, where it has room to stay.
pub fn Bubble.follow(edit self, thinker: Point, ticks: Int) {
  if ticks == 0 { return }
  (@goal, @thinker) = (goal_for(thinker, @goal + (thinker - @thinker)), thinker)
  swung = @swung(speed * F64(ticks))
  slid = center_of(room_by_sliding(Area.around(swung, reach), taken_around(thinker, berth)))
  @center = if slid.distance_to(swung) <= slack { slid } else { @goal }
}

// A stride toward its goal, which goes round the goat and not over it.
fn Bubble.swung(self, stride: F64) -> Point {
  radius = @thinker.distance_to(@center)
  turn = (@thinker.angle_to(@goal) - @thinker.angle_to(@center) + pi).floor_mod(tau) - pi
  round = (turn * radius).clamp(-stride, stride)
  out = (@thinker.distance_to(@goal) - radius).clamp(-stride, stride)
  @thinker + (@center - @thinker).turned(round / radius) * (1.0 + out / radius)
}

// A bubble floats above a goat, and moves aside for one that's high on the bridge.
fn usual_center(thinker: Point) -> Point {
  aside = 60.0 + max(260.0 - thinker.y, 0.0)
  Point((thinker.x - aside).clamp(110.0, layout.width - 110.0), max(thinker.y - 160.0, 100.0))
}

// Its goal is its usual place if there's room there, and otherwise as near to `last` as it can be.
fn goal_for(thinker: Point, last: Point) -> Point {
  (usual, taken) = (usual_center(thinker), taken_around(thinker, berth + slack))
  if Area.around(usual, reach).is_free(taken) { return usual }
  center_of(room_by_circling(Area.around(last, reach), taken, thinker, first_radius: 190))
}

// It keeps out of the trolls' corners even by day, so that it needn't move at dusk.
fn taken_around(thinker: Point, room: F64) -> List<Area> {
  margins.areas + trolls.areas + [Area.around(thinker, Point(room, room))]
}

fn center_of(room: Area?) -> Point {
  room?.center() else panic("the middle of the slate always has room for a bubble")
}
