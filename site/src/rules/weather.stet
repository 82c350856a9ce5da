// Clouds, which water the clover below them and swell the river.
import random { Rng }
import ./calendar { Season }
import ./land { Bank }

pub const most_puffs = 48
pub const puff_life = 900

// Rain can deepen the ford by up to this many hooves.
const highest_swell = 9
const runoff_per_hoof = 420.0

// The share of the runoff that drains away at each tick.
const drainage = 1.0 / 300.0

// A cloud is a few puffs. `across` and `down` are fractions of the sky, and `rain` is the number of
// ticks until it has rained itself out. A wild one came by itself.
pub data Puff { across: F64, down: F64, is_wild: Bool, rain: Int = puff_life }

pub type Weather { pub readonly puffs: List<Puff>, runoff: F64 }
  claim @puffs.size <= most_puffs and every puff in @puffs { puff.rain > 0 }

pub fn Weather.new() -> Weather { Weather { puffs: [], runoff: 0.0 } }

table clouds_per_day(season: Season) -> F64 {
  :spring => 0.7
  :summer => 0.3
  :autumn => 1.1
  :winter => 1.6
}

// The hooves that rain has added to the ford's depth.
pub fn Weather.swell(self) -> Int {
  (@runoff / runoff_per_hoof).round().to_int_clamped(0, highest_swell)
}

pub fn Weather.puffs_over(self, bank: Bank) -> Int {
  @puffs.count(puff => (puff.across < 0.5) == (bank == :west))
}

// Adds one puff. If the sky is full, the oldest is rubbed out.
pub fn Weather.smudge(edit self, across: F64, down: F64, is_wild: Bool = false) {
  if @puffs.size >= most_puffs { _ = @puffs.remove(0) }
  @puffs.push(Puff { across, down, is_wild })
}

// Adds a whole cloud, anywhere in the sky.
pub fn Weather.gather_cloud(edit self, edit rng: Rng, is_wild: Bool = false) {
  (across, down) = (0.06 + 0.7 * rng.float(), 0.25 + 0.3 * rng.float())
  for i in 0..4 {
    @smudge(across + 0.036 * F64(i), down + 0.09 * rng.float(), is_wild: is_wild)
  }
}

pub fn Weather.step(edit self, season: Season, edit rng: Rng) {
  if rng.chance(clouds_per_day(season) / F64(calendar.day_length)) {
    @gather_cloud(edit rng, is_wild: true)
  }

  for edit puff in @puffs {
    puff.across += 0.00008
    puff.rain -= 1
  }

  @puffs.retain(puff => puff.rain > 0)

  // Snow lies where it falls.
  fallen = if season == :winter { 0.0 } else { F64(@puffs.size) }
  @runoff = min(@runoff * (1.0 - drainage) + fallen, runoff_per_hoof * F64(highest_swell))
}
