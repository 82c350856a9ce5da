// The goats, valleys, sums and tolls that tests start from. ../helpers.tests opens pages.
import ./calendar { Time }
import ./goat { characters }
import ./river { River }
import ./stones { GoatId }
import ./sum { Sum }
import ./valley { Valley }

pub const gruff: GoatId = 0
pub const biscuit: GoatId = 1
pub const duchess: GoatId = 2
pub const farthing: GoatId = 3
pub const wobble: GoatId = 4
pub const puddle: GoatId = 5
pub const euclid: GoatId = 6
pub const pip: GoatId = 7

test "these ids are the goats that they're named for" {
  ids = [gruff, biscuit, duchess, farthing, wobble, puddle, euclid, pip]
  expect ids.map(id => characters[id].name).join(" ")
    == "Gruff Biscuit Duchess Farthing Wobble Puddle Euclid Pip"
}

// The tick on which a page opens. It isn't taken from visit.stet, so that a slip there shows.
pub const opening_tick = 14_640

pub fn run_to(edit valley: Valley, tick: Int) {
  while valley.time.tick < tick { valley.step() }
}

// The valley that `?valley=` and this seed opens on, once it has played for `ticks`.
pub fn known_valley(seed: Int = 2, ticks: Int = 0) -> Valley {
  var valley = Valley(seed)
  run_to(edit valley, opening_tick + ticks)
  valley
}

// A hungry goat's sum at a new bridge, on a summer's day. It chooses to pay.
pub const plain_sum = Sum {
  time: Time { tick: 3000 },
  temperament: :sensible,
  hunger: 20,
  greener: 0,
  price: 1,
  spare_stones: 300,
  depth: 3,
  water: :open,
  is_shut: false,
}

// A goat fetches some stones and offers them. Returns whether the trolls took them.
pub fn pay(edit river: River, payer: GoatId, count: Int) -> Bool {
  for _ in 0..count { river.give_stone(payer) }
  river.take_toll(payer)
}

// Pays a new bridge its tolls of 1, 2, 3 and so on, up to `last`.
pub fn pay_tolls(edit river: River, last: Int) {
  for toll in 1..=last { expect pay(edit river, gruff, toll) }
}

pub fn river_after(tolls: Int) -> River {
  var river = River()
  pay_tolls(edit river, tolls)
  river
}
