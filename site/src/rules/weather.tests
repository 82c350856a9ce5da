import ./fixtures { known_valley }

// With this seed, no cloud comes by itself during these tests.
fn after(ticks: Int, puffs: Int, season: Season) -> Weather {
  var rng = random.new(2), weather = Weather()
  for _ in 0..puffs { weather.smudge(0.2, 0.3) }
  for _ in 0..ticks { weather.step(season, edit rng) }
  weather
}

test "a cloud swells the river, rains itself out, and the river goes down" {
  expect after(0, 4, :summer).swell() == 0
  expect after(800, 4, :summer).swell() == 3
  expect after(800, 4, :summer).puffs_over(:west) == 4
  expect after(800, 4, :summer).puffs_over(:east) == 0
  expect after(900, 4, :summer).puffs.is_empty()
  expect after(1500, 4, :summer).swell() == 0
}

test "there are limits to the sky and to the swell" {
  storm = after(300, 500, :summer)
  expect storm.puffs.size == 48 and storm.swell() == 9
}

test "in a full sky, a new puff rubs out the oldest" {
  var valley = known_valley()
  expect valley.weather.puffs.is_empty()
  valley.smudge_cloud(0.1, 0.3)
  for _ in 0..47 { valley.smudge_cloud(0.9, 0.3) }
  expect Bank.all.map(bank => valley.weather.puffs_over(bank)) == [1, 47]
  valley.smudge_cloud(0.9, 0.3)
  expect Bank.all.map(bank => valley.weather.puffs_over(bank)) == [0, 48]
}

test "snow doesn't swell the river" { expect after(300, 20, :winter).swell() == 0 }

test "an aimed cloud's four puffs are over its bank, and never the other, until they rain out" (
  seed: u16,
  bank: Bank,
) {
  var rng = random.new(seed), calm = random.new(2), weather = Weather()
  weather.gather_cloud(bank, edit rng)
  for _ in 0..900 {
    expect weather.puffs_over(bank) == 4 and weather.puffs_over(bank.other()) == 0
    weather.step(:summer, edit calm)
  }

  expect weather.puffs.is_empty()
}

test "a puff in the left half of the sky waters the west bank, and any other the east" {
  (x, bank) = each((0.0, Bank.west), (590.0, Bank.west), (699.0, Bank.west), (700.0, Bank.east))
  var weather = Weather()
  weather.smudge(x / 1400.0, 0.3)
  expect weather.puffs_over(bank) == 1 and weather.puffs_over(bank.other()) == 0
}
