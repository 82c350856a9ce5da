// The shape of a bridge: where its stones, its deck and its ladders are as it sways.
import math { tau }
import ../rules/calendar { flood_crest, flood_length }
import ../rules/land { Bank, Spot }
import ../rules/river { Ghost }
import ../rules/valley { Valley }
import ./layout
import ./point { Point, progress, wobble }

const course_height = 9.4
const stone_width = 17.0

pub data Structure {
  along: F64,
  // How many courses of stone the deck has been lifted by.
  courses: F64,
  // Each year's bridge is crooked in its own way.
  year: Int,
  lean: F64,
  // How far the deck has spun, if the flood has it.
  tumble: F64? = none,
}

// Stones go to each pier in turn, and a pier has courses of three and of two in turn.
fn course_of(index: Int) -> Int {
  2 * (index / 10) + (if index % 10 < 6 { 0 } else { 1 })
}

pub fn courses_for(stones: Int) -> F64 {
  if stones == 0 { 0.0 } else { F64(course_of(stones - 1) + 1) }
}

expect [0, 1, 6, 7, 10, 11, 300].map(courses_for) == [0.0, 1.0, 1.0, 2.0, 2.0, 3.0, 60.0]

// A ghost is caught just as it began to go over.
pub fn Structure.of_ghost(ghost: Ghost) -> Structure {
  lean = last_lean(ghost.year)
  Structure {
    along: land.along(ghost.reach),
    courses: courses_for(ghost.stones),
    year: ghost.year,
    lean,
  }
}

fn last_lean(year: Int) -> F64 {
  if year % 2 == 0 { -110.0 } else { 110.0 }
}

pub fn Structure.of_valley(valley: Valley, courses: F64) -> Structure {
  (now, seconds) = (valley.time.of_year(), valley.time.seconds())
  (along, year) = (land.along(valley.river.bridge), valley.river.ghosts.size + 1)
  if flood_crest <= now < flood_length and valley.river.ghosts.last() is some(ghost) {
    return adrift(Structure.of_ghost(ghost), along, F64(now - flood_crest))
  }

  sway = 24.0 * (0.9 * seconds).sin() + 8.0 * (2.3 * seconds).sin()
  doom = if now < flood_crest { (F64(now) / F64(flood_crest)).powi(4) } else { 0.0 }
  Structure {
    along,
    courses,
    year,
    lean: sway + doom * (last_lean(year) - sway + 9.0 * (14.0 * seconds).sin()),
  }
}

// The deck drops into the river, and is then carried to where the trolls will start again.
fn adrift(fallen: Structure, landing: F64, ticks: F64) -> Structure {
  dropped = progress(ticks, 0.0, 100.0)
  carried = progress(ticks, 100.0, F64(flood_length - flood_crest) - 30.0)
  Structure {
    ..fallen,
    along: fallen.along + (landing - fallen.along) * carried,
    courses: fallen.courses * (1.0 - dropped * dropped),
    tumble: tau * dropped * fallen.lean.sign() + 0.14 * (3.0 * tau * carried).sin(),
  }
}

pub fn Structure.scale(self) -> F64 { layout.scale_at(@along) }

// From the middle of the deck to either end, before scaling.
pub fn Structure.half_span(self) -> F64 { layout.half_width(@along) / @scale() + 18.0 }

// The point that's `across` from the middle and `up` from the water.
pub fn Structure.point(self, across: F64, up: F64) -> Point {
  crook = 10.0 * ((up / 47.0 + F64(@year)).sin() - F64(@year).sin())
  bend = crook + @lean * (up / 400.0).powi(2)
  layout.midstream(@along) + Point(across + bend, across * @tilt_at(up) - up) * @scale()
}

fn Structure.tilt_at(self, up: F64) -> F64 { @lean * up / 220_000.0 }

pub fn Structure.height(self) -> F64 { @courses * course_height }
pub fn Structure.tilt(self) -> F64 { @tilt_at(@height()) + (@tumble else 0.0) }
pub fn Structure.pier_offset(self) -> F64 { @half_span() - 30.0 }

pub fn Structure.stone(self, index: Int) -> Point {
  side = if index % 2 == 0 { -1.0 } else { 1.0 }
  column = [0.0, -1.0, 1.0, -0.5, 0.5][index / 2 % 5]
  across = side * @pier_offset() + column * stone_width + 2.5 * wobble(course_of(index), index % 2)
  @point(across, (F64(course_of(index)) + 0.5) * course_height)
}

pub fn Structure.ladder_foot(self, bank: Bank) -> Point {
  layout.point_of(bank, Spot { out: land.ladder_foot, along: @along })
}

pub fn Structure.deck_end(self, bank: Bank) -> Point {
  @point(layout.side(bank) * @half_span(), @height() + 10.0)
}
