// The shape of a bridge: where its stones, its deck and its ladders are as it sways.
import math { tau }
import ../rules/calendar { flood_crest, flood_length }
import ../rules/land { Bank, Spot }
import ../rules/river { Ghost }
import ../rules/stones { stone_count }
import ../rules/strain { most_borne }
import ../rules/valley { Valley }
import ./layout
import ./point { Point, progress, wobble }

const course_height = 9.5
const stone_width = 20.0

pub data Structure {
  along: F64,
  // How many courses of stone the deck has been lifted by.
  courses: F64,
  // Each bridge is crooked in its own way.
  number: Int,
  lean: F64,
  // How far the deck has spun, if it has fallen.
  tumble: F64? = none,
}

// A stone's place in a pier. Its column is counted from the pier's middle.
data Slot { course: Int, column: F64 }

const slots = plan_pier()

// Trolls start small, and build more grandly as they grow rich. So a pier is widest at the top.
fn plan_pier() -> List<Slot> {
  var planned = List<Slot>(), course = 0
  while planned.size < stone_count / 2 {
    count = 2 - course % 2 + max(course - 16, 0) / 13
    for i in 0..count {
      planned.push(Slot { course, column: F64(i) - F64(count - 1) / 2.0 })
    }

    course += 1
  }

  planned
}

// Stones go to the two piers in turn.
pub fn courses_for(count: Int) -> F64 {
  if count == 0 { 0.0 } else { F64(slots[(count - 1) / 2].course + 1) }
}

expect [0, 1, 4, 5, 6, 7, 300].map(courses_for) == [0.0, 1.0, 1.0, 2.0, 2.0, 3.0, 62.0]

// A ghost is caught just as it began to go over.
pub fn Structure.of_ghost(ghost: Ghost) -> Structure {
  lean = last_lean(ghost.number)
  Structure {
    along: land.along(ghost.reach),
    courses: courses_for(ghost.stones),
    number: ghost.number,
    lean,
  }
}

fn last_lean(number: Int) -> F64 {
  if number % 2 == 0 { -75.0 } else { 75.0 }
}

// The lean of a bridge that's standing.
fn sway_at(seconds: F64, strain: F64) -> F64 {
  share = progress(strain, 0.0, F64(most_borne))
  swing = 24.0 * (0.9 * seconds).sin() + 8.0 * (2.3 * seconds).sin()
  shudder = 2.5 * (15.0 * seconds).sin()
  swing * (0.4 + share.powi(2)) + shudder * share.powi(8)
}

pub fn Structure.of_valley(valley: Valley, courses: F64, strain: F64) -> Structure {
  (now, seconds) = (valley.time.of_year(), valley.time.seconds())
  (along, number) = (land.along(valley.river.bridge), valley.river.ghosts.size + 1)
  if flood_crest <= now < flood_length and valley.river.ghosts.last() is some(ghost) {
    return adrift(Structure.of_ghost(ghost), along, F64(now - flood_crest))
  }

  sway = sway_at(seconds, strain)
  doom = if now < flood_crest { (F64(now) / F64(flood_crest)).powi(4) } else { 0.0 }
  Structure {
    along,
    courses,
    number,
    lean: sway + doom * (last_lean(number) - sway + 9.0 * (14.0 * seconds).sin()),
  }
}

// The deck drops into the river, and is then carried to where the trolls will start again.
fn adrift(fallen: Structure, landing: F64, ticks: F64) -> Structure {
  dropped = progress(ticks, 0.0, 140.0)
  carried = progress(ticks, 140.0, F64(flood_length - flood_crest) - 30.0)
  Structure {
    ..fallen,
    along: fallen.along + (landing - fallen.along) * carried,
    courses: fallen.courses * (1.0 - dropped * dropped),
    tumble: tau * dropped * fallen.lean.sign() + 0.14 * (3.0 * tau * carried).sin(),
  }
}

pub fn Structure.scale(self) -> F64 { layout.scale_at(@along) }

// From the middle of the deck to either end, before scaling.
pub fn Structure.half_span(self) -> F64 { layout.half_width(@along) / @scale() + 18.0 }

// The point that's `across` from the middle and `up` from the water.
pub fn Structure.point(self, across: F64, up: F64) -> Point {
  crook = 10.0 * ((up / 47.0 + F64(@number)).sin() - F64(@number).sin())
  bend = crook + @lean * (up / 400.0).powi(2)
  layout.midstream(@along) + Point(across + bend, across * @tilt_at(up) - up) * @scale()
}

fn Structure.tilt_at(self, up: F64) -> F64 { @lean * up / 220_000.0 }

pub fn Structure.height(self) -> F64 { @courses * course_height }
pub fn Structure.tilt(self) -> F64 { @tilt_at(@height()) + (@tumble else 0.0) }
pub fn Structure.pier_offset(self) -> F64 { @half_span() - 36.0 }

pub fn Structure.stone(self, index: Int) -> Point {
  side = if index % 2 == 0 { -1.0 } else { 1.0 }
  slot = slots[index / 2]
  across = side * @pier_offset() + slot.column * stone_width + 2.5 * wobble(slot.course, index % 2)
  @point(across, (F64(slot.course) + 0.5) * course_height)
}

pub fn Structure.ladder_foot(self, bank: Bank) -> Point {
  layout.point_of(bank, Spot { out: land.ladder_foot, along: @along })
}

pub fn Structure.deck_end(self, bank: Bank) -> Point {
  @point(layout.side(bank) * @half_span(), @height() + 10.0)
}
