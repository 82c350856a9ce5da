// A collapse, from the moment when the bridge gives way until the trolls have righted its deck.
import math { pi }
import ../rules/calendar { Time }
import ../rules/river { River }
import ./point { progress }
import ./structure { Structure }

// How long things take, in ticks.
pub const drop_length = 48.0
pub const splash_length = 40.0
const righted_after = 220.0

// `stood` is the bridge as it was just before.
pub data Wreck { stood: Structure, time: Time }

// The last collapse, for one who wasn't there to see it.
pub fn Wreck.recall(river: River) -> Wreck? {
  ghost = try river.ghosts.last_where(fallen => fallen.fell_to == :strain)
  Wreck { stood: Structure.of_ghost(ghost), time: try river.collapsed_at }
}

pub fn Wreck.age(self, now: Time) -> F64 { F64(now.tick - @time.tick) }

// The deck drops into the river, and rocks there for a while.
pub fn Wreck.deck(self, now: Time) -> Structure? {
  if @age(now) >= righted_after { return none }
  dropped = progress(@age(now), 0.0, drop_length)
  settled = progress(@age(now), drop_length, righted_after)
  rocking = 0.35 * (pi * dropped).sin() - 0.16 * (1.0 - settled) * (5.0 * pi * settled).sin()
  Structure {
    ..@stood,
    courses: @stood.courses * (1.0 - dropped * dropped),
    tumble: if @stood.lean < 0.0 { -rocking } else { rocking },
  }
}

// Runs from 0 to 1 as the deck's splash rises and falls.
pub fn Wreck.splash(self, now: Time) -> F64 {
  progress(@age(now), drop_length, drop_length + splash_length)
}
