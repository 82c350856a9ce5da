const far_corner = Spot { out: 2000.0, along: 500.0 }

test "a sketched patch feeds six bites, on its own bank only" {
  var rng = random.new(1), meadow = Meadow(edit rng)
  meadow.sketch(:west, far_corner)
  expect meadow.clover(:west) == 11 and meadow.clover(:east) == 25
  expect not meadow.bite(:east, far_corner)
  for _ in 0..6 { expect meadow.bite(:west, far_corner) }
  expect not meadow.bite(:west, far_corner)
}

test "wild clover grows until it's full, and sketched clover doesn't grow back" {
  var rng = random.new(1), meadow = Meadow(edit rng)
  meadow.sketch(:west, far_corner)
  expect meadow.bite(:west, far_corner)
  for _ in 0..100 { meadow.sprout(:west, edit rng) }
  expect meadow.clover(:west) == 30 + 5 and meadow.clover(:east) == 25
}

test "endless sketching rubs out the oldest sketches, and no wild clover" {
  var rng = random.new(1), meadow = Meadow(edit rng)
  meadow.sketch(:west, far_corner)
  for _ in 0..50 { meadow.sketch(:east, far_corner) }
  expect meadow.clover(:west) == 5 and meadow.clover(:east) == 25 + 36 * 6
}

test "sketches that have been eaten don't crowd out one that hasn't" {
  var rng = random.new(1), meadow = Meadow(edit rng)
  meadow.sketch(:west, far_corner)
  for _ in 0..36 {
    meadow.sketch(:east, far_corner)
    for _ in 0..6 { expect meadow.bite(:east, far_corner) }
  }

  expect meadow.clover(:west) == 5 + 6
}

test "a goat can eat from any spot that it picks" (seed: u16, goat: GoatId) {
  var rng = random.new(seed), meadow = Meadow(edit rng)
  spot = meadow.pick_spot(goat, :east, far_corner, edit rng)
  expect spot.out > 0.0 and meadow.bite(:east, spot)
}
