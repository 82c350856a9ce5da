import ./valley { Valley }

test "rain waters the bank that it falls on" {
  var valley = Valley(1)
  for _ in 0..48 { valley.smudge_cloud(0.1, 0.3) }
  for _ in 0..200 { valley.step() }

  // The west bank starts with 5 tufts, and a dry bank grows about 2 in that time.
  expect valley.meadow.clover(:west) > 10
}

// The tufts that the west and east banks grow in 100 ticks, with some clouds over the west.
fn grown(season: Season, puffs: Int) -> (Int, Int) {
  var rng = random.new(1), meadow = Meadow(edit rng), weather = Weather()
  for _ in 0..puffs { weather.smudge(0.1, 0.3) }
  (west, east) = (meadow.clover(:west), meadow.clover(:east))
  for bank in [Bank.east, Bank.west] {
    for _ in 0..100 { grow_clover(edit meadow, bank, weather, season, edit rng) }
  }

  (meadow.clover(:west) - west, meadow.clover(:east) - east)
}

test "rain doesn't water the other bank, and snow waters neither" {
  expect grown(:summer, 48).0 > grown(:summer, 0).0
  expect grown(:summer, 48).1 == grown(:summer, 0).1
  expect grown(:winter, 48) == grown(:winter, 0)
}

test "aimed rain grows clover on its own bank, and not one tuft on the other" (bank: Bank) {
  var valley = Valley(1)
  for _ in 0..12 { valley.aim_cloud(bank) }
  for side in Bank.all {
    tufts = [Weather(), valley.weather].map(weather => {
      var rng = random.new(1), meadow = copy valley.meadow
      for _ in 0..100 { grow_clover(edit meadow, side, weather, :summer, edit rng) }
      meadow.clover(side)
    })

    expect if side == bank { tufts[1] > tufts[0] } else { tufts[1] == tufts[0] }
  }
}
