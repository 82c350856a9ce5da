// How clover grows, with the season and the rain.
import random { Rng }
import ./calendar { Season }
import ./land { Bank }
import ./meadow { Meadow, tufts_on }
import ./weather { Weather }

// The tufts that a bank grows in a day without rain.
table growth(season: Season) -> Int {
  :spring => 10
  :summer => 6
  :autumn => 3
  :winter => 4
}

pub fn grow_clover(
  edit meadow: Meadow,
  bank: Bank,
  weather: Weather,
  season: Season,
  edit rng: Rng,
) {
  claim every side: Bank { tufts_on(meadow, side) >= tufts_on(old meadow, side) }

  watering = if season == :winter { 0 } else { 2 * weather.puffs_over(bank) }
  if rng.below(calendar.day_length) < growth(season) + watering { meadow.sprout(bank, edit rng) }
}
