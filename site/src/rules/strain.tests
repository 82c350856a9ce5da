// Known valleys, at the moments when their bridges hold or give way.
import ./fixtures { biscuit, duchess, euclid, known_valley, opening_tick, pip, run_to, wobble }
import ./land
import ./river { Cause }
import ./valley { Valley }

// Runs until a bridge falls, and returns the valley as it was a tick before.
fn run_to_fall(edit valley: Valley) -> Valley {
  loop {
    before = copy valley
    valley.step()
    if valley.river.ghosts.size > before.river.ghosts.size { return before }
  }
}

fn falls(valley: Valley) -> List<(Int, Int, Int, Cause)> {
  valley.river.ghosts.map(ghost => (ghost.year, ghost.crossings, ghost.stones, ghost.fell_to))
}

fn swimmers(valley: Valley) -> List<Int> {
  valley.goats.filter(goat => goat.task is :crossing(:swim, _)).map(goat => Int(goat.id))
}

test "a bridge holds at exactly 30" {
  var valley = Valley(11), has_borne_30 = false
  while valley.time.tick < opening_tick {
    valley.step()
    if valley.strain() == Strain { tolls: 20, goats: 8, rain: 2 } {
      has_borne_30 = has_borne_30 or valley.time.season() == :autumn
    }
  }

  expect has_borne_30 and falls(valley) == [(1, 20, 210, :flood)]
}

test "Euclid's toll brings the bridge down, and it reopens while he's still swimming" {
  var valley = known_valley(seed: 11)
  before = run_to_fall(edit valley)
  fell = valley.time.tick
  expect valley.time.label() == "Year 2, autumn, day 2 of 2"
  expect before.strain() == Strain { tolls: 23, goats: 0, rain: 5 }
  expect swimmers(valley) == [euclid] and valley.goats[euclid].sum.price == 24
  expect valley.river.toll == 1 and valley.river.stones.bed.size == 300 and valley.depth() == 8
  expect valley.river.bridge == before.river.bridge and valley.river.ford == before.river.ford

  run_to(edit valley, fell + 359)
  expect valley.river.is_shut(valley.time)
  valley.step()
  expect not valley.river.is_shut(valley.time)
  expect swimmers(valley) == [euclid] and valley.strain().goats == 0
  run_to(edit valley, fell + 489)
  expect valley.goats[euclid].bank == :west
  valley.step()
  expect valley.goats[euclid].bank == :east

  chalked = valley.reckoning else panic("dusk has come")
  expect chalked.sums()[1..4]
    == ["Takings = 0 stones", "3 new goats in a day.", "So in 100 days: 45,150"]
  _ = run_to_fall(edit valley)
  expect falls(valley) == [(1, 20, 210, :flood), (2, 24, 300, :strain), (2, 0, 0, :flood)]
}

test "rain brings the bridge down by night, with three goats on it and two in the queue" {
  var valley = known_valley(seed: 5)
  before = run_to_fall(edit valley)
  expect valley.time.label() == "Year 2, autumn, night 1 of 2"
  expect before.strain() == Strain { tolls: 22, goats: 6, rain: 2 } and valley.strain().rain == 3
  expect swimmers(valley) == [biscuit, duchess, pip]
  for (id, held) in [(euclid, 23), (wobble, 19)] {
    expect before.river.stones.mouths[id].size == held and valley.river.stones.mouths[id].is_empty()
    sum = valley.goats[id].sum
    expect sum.time == valley.time and sum.depth == 6 and sum.price == 1 and sum.is_shut
    expect sum.decision() == :cross(:ford)
  }

  while not swimmers(valley).is_empty() { valley.step() }
  for id in [biscuit, duchess, pip] { expect valley.goats[id].bank == :west }
  while valley.river.toll == 1 { valley.step() }
  expect valley.river.stones.piers.size == 1
}

test "four clouds bring down a bridge that would have stood until the flood" {
  var left_alone = Valley(2)
  run_to(edit left_alone, 28_800)
  expect left_alone.time.label() == "Year 3, autumn, day 2 of 2" and left_alone.time.of_day() == 0
  expect left_alone.river.stones.piers.size == 300 and left_alone.strain().goats == 0

  var valley = copy left_alone
  for _ in 0..4 { valley.aim_cloud(:west) }
  expect run_to_fall(edit valley).strain().rain == 6 and valley.strain().rain == 7
  expect falls(valley).last() == (3, 24, 300, :strain) and swimmers(valley).is_empty()

  _ = run_to_fall(edit left_alone)
  expect falls(left_alone).last() == (3, 24, 300, :flood)
}

test "rain in the flood doesn't bring the bridge down before the crest" {
  var valley = Valley(2)
  run_to(edit valley, 32_400)
  for _ in 0..4 { valley.aim_cloud(:west) }
  expect run_to_fall(edit valley).strain() == Strain { tolls: 24, goats: 0, rain: 9 }
  expect valley.time.is_flood_crest()
  run_to(edit valley, 33_600)
  expect falls(valley)[2..] == [(3, 24, 300, :flood)]
}

test "a bridge can collapse in the first year" {
  var valley = Valley(1)
  _ = run_to_fall(edit valley)
  expect valley.time.season() == :autumn and swimmers(valley).size == 2
  expect valley.strain().rain == 5 and falls(valley) == [(1, 22, 253, :strain)]
}

test "in a downpour, with clover on the far bank, a rebuilt bridge collapses in the same year" {
  var valley = Valley(1)
  while valley.time.year() == 1 {
    if valley.time.tick % 100 == 0 {
      valley.aim_cloud(:west)
      emptier = if valley.goats.count(goat => goat.bank == :west) < 4 {
        land.Bank.west
      } else {
        land.Bank.east
      }

      for _ in 0..12 {
        valley.sketch_clover(emptier, land.Spot { out: 100.0, along: 600.0 })
      }
    }

    valley.step()
  }

  expect valley.river.ghosts.count(ghost => ghost.year == 1 and ghost.fell_to == :strain) >= 2
}
