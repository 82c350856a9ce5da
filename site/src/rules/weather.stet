// Clouds, which water the clover and swell the river.
import random { Rng }
import ./calendar { Season }
import ./land { Bank }

pub const most_puffs = 48
pub const puff_life = 900

// Rain can deepen the ford by up to this many hooves.
const highest_swell = 9
const runoff_per_hoof = 420.0

// The share of the runoff that drains away at each tick.
const drainage = 1.0 / 300.0

// A cloud is a few puffs. `across` and `down` are fractions of the sky, and `rain` is the number of
// ticks until it has rained itself out.
pub data Puff { across: F64, down: F64, origin: Origin, rain: Int = puff_life }

// A wild puff came by itself, and the others are a visitor's.
pub type Origin = wild | smudged | aimed(Bank)

pub type Weather { pub readonly puffs: List<Puff>, runoff: F64 }
  claim @puffs.size <= most_puffs and every puff in @puffs { puff.rain > 0 }
  // An aimed puff is over its own bank for as long as it lasts.
  claim every puff in @puffs { is_on_target(puff) }

spec fn is_on_target(puff: Puff) -> Bool {
  match puff.origin {
    :aimed(:west) => puff.across < 0.5
    :aimed(:east) => puff.across > 0.5
    :wild | :smudged => true
  }
}

pub fn Weather.new() -> Weather { Weather { puffs: [], runoff: 0.0 } }

table clouds_per_day(season: Season) -> F64 {
  :spring => 0.7
  :summer => 0.3
  :autumn => 1.1
  :winter => 1.6
}

// The hooves that rain has added to the ford's depth.
pub fn Weather.swell(self) -> Int {
  (@runoff / runoff_per_hoof).round().to_int_clamped(0, highest_swell)
}

pub fn Weather.puffs_over(self, bank: Bank) -> Int {
  // A bank is watered by every puff that was aimed at it, and by none that was aimed at the other.
  claim result >= @puffs.count(puff => puff.origin == :aimed(bank))
  claim result <= @puffs.count(puff => puff.origin != :aimed(bank.other()))

  @puffs.count(puff => (puff.across < 0.5) == (bank == :west))
}

// If the sky is full, the oldest puff is rubbed out.
fn Weather.add(edit self, puff: Puff) {
  proved require puff.rain > 0 and is_on_target(puff)

  if @puffs.size >= most_puffs { _ = @puffs.remove(0) }
  @puffs.push(puff)
}

pub fn Weather.smudge(edit self, across: F64, down: F64) {
  @add(Puff { across, down, origin: :smudged })
}

// Adds a whole cloud, which is wild if it has no `aim`. One that has keeps well back from the
// river.
pub fn Weather.gather_cloud(edit self, aim: Bank?, edit rng: Rng) {
  (origin, across): (Origin, F64) = match aim {
    some(:west) => (:aimed(:west), 0.13 + 0.11 * rng.float())
    some(:east) => (:aimed(:east), 0.65 + 0.11 * rng.float())
    none => (:wild, 0.06 + 0.7 * rng.float())
  }

  down = 0.25 + 0.3 * rng.float()
  for i in 0..4 {
    @add(Puff { across: across + 0.036 * F64(i), down: down + 0.09 * rng.float(), origin })
  }
}

pub fn Weather.step(edit self, season: Season, edit rng: Rng) {
  if rng.chance(clouds_per_day(season) / F64(calendar.day_length)) { @gather_cloud(none, edit rng) }

  for edit puff in @puffs {
    if puff.origin is not :aimed(_) { puff.across += 0.00008 }
    puff.rain -= 1
  }

  @puffs.retain(puff => puff.rain > 0)

  // Snow lies where it falls.
  fallen = if season == :winter { 0.0 } else { F64(@puffs.size) }
  @runoff = min(@runoff * (1.0 - drainage) + fallen, runoff_per_hoof * F64(highest_swell))
}
