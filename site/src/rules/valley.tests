// These watch whole years from outside, while a visitor meddles at random.
import ./fixtures { duchess, river_after }
import ./fresh_sum { sum_for }
import ./goat { characters }
import ./sum { Sum }

type Meddling = wait | storm(u8) | clover(Bank, u8, u8) | nudge(List<GoatId>)

// Runs through two floods, and shows `watch` the valley before and after each tick.
fn live_through<E>(seed: u16, meddlings: [Meddling], watch: fn(Valley, Valley) fails E) {
  var valley = Valley(seed)
  for tick in 0..2 * calendar.year_length {
    if tick % 500 == 0 and meddlings.get(tick / 500) is some(meddling) {
      meddle(edit valley, meddling)
    }

    before = copy valley
    valley.step()
    watch(before, valley)
  }
}

fn meddle(edit valley: Valley, meddling: Meddling) {
  match meddling {
    :wait => return
    :storm(puffs) => for i in 0..Int(puffs) % 60 { valley.smudge_cloud(F64(i) / 60.0, 0.3) }
    :clover(bank, out, along) => for i in 0..6 {
      valley.sketch_clover(bank, Spot {
        out: 80.0 + 2.0 * F64(out),
        along: 3.0 * F64(along) + F64(i),
      })
    }
    :nudge(ids) => for id in ids { valley.nudge(id) }
  }
}

// A goat is in the river already if the bridge gave way as it stepped on.
fn has_stepped_on(walker: Goat) -> Bool {
  walker.task is :crossing(:bridge | :swim, _) and walker.ticks_at_task == 0
}

fn has_just_collapsed(valley: Valley) -> Bool { valley.river.collapsed_at == valley.time }

test "each goat on the bridge paid one more than the last, until it fell" (
  seed: u16,
  meddlings: List<Meddling>,
) {
  var last_paid = 0
  live_through(seed, meddlings, (before, after) => {
    for id, goat in after.goats {
      if not has_stepped_on(goat) { continue }
      last_paid += 1
      expect before.river.stones.mouths[id].size == last_paid and goat.sum.price == last_paid
    }

    if after.river.ghosts.size > before.river.ghosts.size {
      expect after.river.ghosts.last()?.crossings == last_paid
      expect not after.goats.any(goat => goat.task is :crossing(:bridge, _))
      last_paid = 0
    }
  })
}

// This keeps its own books, from nothing but who steps on, the rain and the calendar.
test "the bridge creaks, collapses, shuts and reopens just when a plain tally says" (
  seed: u16,
  meddlings: List<Meddling>,
) {
  var tolls = 0, reopens = 0, falls = 0
  var lands_at = List.filled(8, 0), is_on_bridge = List.filled(8, false)
  live_through(seed, meddlings, (before, after) => {
    now = after.time.tick
    for id, goat in after.goats {
      if has_stepped_on(goat) {
        expect now >= reopens
        tolls += 1
        (lands_at[id], is_on_bridge[id]) = (now + 190 + tolls * (tolls + 1) / 2, true)
      }

      if now <= lands_at[id] {
        expect goat.sum == before.goats[id].sum
        expect (goat.bank != before.goats[id].bank) == (now == lands_at[id])
      }

      if now == lands_at[id] { is_on_bridge[id] = false }
    }

    strain = tolls + 2 * is_on_bridge.count(it => it) + after.weather.swell()
    is_open = 660 <= now % 10_800 < 8400
    collapses = strain > 30 and is_open
    expect after.is_creaking() == (27 <= strain <= 30 and is_open)
    if collapses {
      reopens = now + 360
      is_on_bridge.fill(false)
      expect after.river.stones.bed.size == 300
      for id, goat in before.goats {
        if not goat.task.needs_stones() or now < lands_at[id] { continue }
        expect after.goats[id].sum.time == after.time
      }
    }

    if collapses or now % 10_800 == 300 { (tolls, falls) = (0, falls + 1) }
    expect after.river.toll == tolls + 1 and after.river.ghosts.size == falls
    expect after.river.is_shut(after.time) == (now < reopens)
    for id, goat in after.goats {
      expect (goat.task is :crossing(:swim, _)) == (now < lands_at[id] and not is_on_bridge[id])
    }
  })
}

test "the queue holds each price once, can be paid for, and never sticks" (
  seed: u16,
  meddlings: List<Meddling>,
) {
  live_through(seed, meddlings, (_, valley) => {
    queue = valley.goats.filter(goat => goat.task.needs_stones())
    prices = queue.map(goat => goat.sum.price).sorted()
    expect prices == List.filled_by(prices.size, i => valley.river.toll + i)
    expect prices.sum() <= 300 - valley.river.stones.piers.size
    expect queue.all(goat => goat.ticks_at_task < calendar.day_length)
  })
}

test "a new sum has the valley's true figures" (seed: u16, meddlings: List<Meddling>) {
  live_through(seed, meddlings, (before, settled) => {
    after = if has_just_collapsed(settled) { advanced(before) } else { copy settled }
    for id, goat in settled.goats {
      if goat.sum == after.goats[id].sum { continue }

      // This sum was done after a collapse, once every goat had had its turn.
      expect goat.sum == Sum {
        time: settled.time,
        temperament: characters[id].temperament,
        hunger: goat.hunger,
        greener: settled.meadow.clover(goat.bank.other()) - settled.meadow.clover(goat.bank),
        price: 1,
        spare_stones: 300,
        depth: 3 + settled.weather.swell(),
        water: :open,
        is_shut: true,
      }
    }

    for id, goat in after.goats {
      if goat.sum == before.goats[id].sum { continue }
      expect goat.sum.time == after.time
      expect goat.sum.hunger == before.goats[id].hunger
      expect goat.sum.temperament == characters[id].temperament
      expect goat.sum.water == after.time.water()
      expect goat.sum.is_shut == after.river.is_shut(after.time)

      // The goats take turns. Those before this one had moved their stones, and the rest hadn't.
      paid =
        after.goats[..id].filter(it => it.task is :crossing(:bridge, _) and it.ticks_at_task == 0)
      taken = before.river.stones.piers.size
        + paid.sum(it => it.sum.price)
        + after.river.stones.mouths[..id].sum(mouth => mouth.size)
        + before.river.stones.mouths[id..].sum(mouth => mouth.size)
      expect goat.sum.depth == 3 + taken / 14 + after.weather.swell()

      // Nor had the rest taken their bites.
      fed = after.goats[id..].filter(it => it.hunger < before.goats[it.id].hunger)
      seen = Bank.all.map(bank => after.meadow.clover(bank) + fed.count(it => it.bank == bank))
      expect goat.sum.greener == seen[Int(goat.bank.other())] - seen[Int(goat.bank)]
    }
  })
}

test "left alone, the bridge grows tall, some goats wade, and all stroll over the ice" {
  var waders = Set<Int>(), strollers = Set<Int>(), highest_toll = 0
  live_through(each(1, 2, 3), [], (before, after) => {
    for goat in after.goats {
      if goat.task == :feasting(:ford) { waders.add(goat.id) }
      if goat.task == :feasting(:ice) { strollers.add(goat.id) }
    }

    if after.time.season() == :winter { expect after.river.toll == before.river.toll }
    highest_toll = max(highest_toll, after.river.toll)
  })

  expect highest_toll > 15 and waders.size > 0 and strollers.size == 8
}

test "no errand takes a day, and a goat with nothing to do thinks again within two seconds" {
  var idle_ticks = List.filled(8, 0)
  live_through(each(1, 2, 3), [:storm(50), :clover(:east, 10, 10)], (_, valley) => {
    for id, goat in valley.goats {
      is_idle = goat.task is :grazing | :feasting(_)
      expect is_idle or goat.ticks_at_task < calendar.day_length

      // It may eat in peace for seven seconds first.
      is_free = goat.ticks_at_task >= 420 and goat.chewing == 0 and not valley.time.is_night()
      idle_ticks[id] = if is_idle and is_free { idle_ticks[id] + 1 } else { 0 }
      expect idle_ticks[id] <= 120
    }
  })
}

test "a goat walks to the ford to fetch or wade, to the ladder to pay, and to the edge to stroll" {
  var pickups = 0, ways = Set<sum.Way>()
  live_through(each(1, 2, 3), [:storm(50), :clover(:east, 10, 10)], (before, after) => {
    (ford, bridge) = (land.along(after.river.ford), land.along(after.river.bridge))
    for id, goat in after.goats {
      expect goat.spot.distance_to(before.goats[id].spot) < 3.0 and goat.spot.out > 0.0
      is_at_ford = goat.spot.out == 14.0 and goat.spot.along.is_near(ford, 60.0)
      if after.river.stones.mouths[id].size > before.river.stones.mouths[id].size {
        expect is_at_ford
        pickups += 1
      }

      :crossing(passage, _) = goat.task else continue
      ways.add(passage.way)
      expect match passage.way {
        :ford => is_at_ford
        :bridge => goat.spot == Spot { out: land.ladder_foot, along: bridge }
        :ice => goat.spot.out == 14.0
      }
    }
  })

  expect pickups > 100 and ways.size == 3
}

test "hunger grows by 12 a day up to 30, and only a bite by day takes it down, by 5" {
  live_through(each(1, 2), [:clover(:east, 10, 10)], (before, after) => {
    for id, fed in after.goats {
      has_bitten = fed.chewing == goat.per_chew
      hungrier = min(before.goats[id].hunger + Int(after.time.tick % 100 == 0), 30)
      expect fed.hunger == hungrier - 5 * Int(has_bitten)
      expect not (has_bitten and after.time.is_night())
    }
  })
}

test "the trolls reckon at each nightfall and at no other time, with the valley's true figures" {
  var paid = 0, today = 0, has_collapsed = false
  live_through(each(1, 2, 5, 11), [:wait, :wait, :storm(50)], (before, after) => {
    paid += after.goats.count(has_stepped_on)
    today += after.goats.count(has_stepped_on)
    if after.time.is_flood_crest() { paid = 0 }
    if has_just_collapsed(after) { (paid, has_collapsed) = (0, true) }
    if after.time.of_day() != 800 {
      expect after.reckoning == before.reckoning
      return
    }

    expect after.reckoning == Reckoning {
      time: after.time,
      crossings: paid,
      takings: paid * (paid + 1) / 2,
      today,
      fallen: after.river.ghosts.size,
      has_collapsed,
      depth: after.depth(),
      is_raining: after.weather.puffs.size > 0,
    }

    (today, has_collapsed) = (0, false)
  })
}

test "whenever the trolls' sums aren't what the piers hold, they say dusk, and were true then" {
  var at_dusk = 0, stale_ticks = 0
  live_through(each(1, 2, 3, 4), [:storm(50), :clover(:east, 10, 10)], (before, after) => {
    piers = after.river.stones.piers.size
    if after.time.is_night() and not before.time.is_night() { at_dusk = piers }
    chalked = after.reckoning else return
    if piers == at_dusk { return }
    stale_ticks += 1
    sums = chalked.sums().join(" ")
    expect sums.contains("at dusk") and sums.contains("= {at_dusk} stone")
  })

  expect stale_ticks > 0
}

test "a goat is told that there are too few stones only when its price is over 24" (
  seed: u16,
  meddlings: List<Meddling>,
) {
  live_through(seed, meddlings, (_, valley) => {
    for goat in valley.goats {
      expect (goat.sum.spare_stones < goat.sum.price) == (goat.sum.price > 24)

      // Every lower price has been paid, or is about to be.
      expect goat.sum.spare_stones == 300 - goat.sum.price * (goat.sum.price - 1) / 2
    }
  })
}

// A valley at `tick`, whose bridge has taken `tolls`. The first few goats are fetching the next
// tolls, and `held` is how many stones each has so far.
fn valley_with_queue(tick: Size, tolls: Int, held: [Int]) -> Valley {
  start = Valley(1)
  var river = river_after(tolls), goats = List<Goat>()
  for id, goat in start.goats {
    for _ in 0..(held.get(id) else 0) { river.give_stone(id) }
    eager = Sum { ..goat.sum, greener: 100, price: tolls + 1 + id, depth: 20, water: :open }
    goats.push(Goat(id, :west, goat.spot, if id < held.size { eager } else { goat.sum }))
  }

  Valley { ..start, time: Time { tick }, river, goats }
}

test "the stones that the queue already holds aren't counted against the next goat twice" {
  // The piers have 231 stones and the queue will pay 22 and 23, which leaves just enough.
  valley = valley_with_queue(7000, 21, [22, 5])
  sum = sum_for(
    valley.goats[duchess],
    valley.goats,
    valley.river,
    valley.meadow,
    valley.weather,
    valley.time,
  )
  expect sum.price == 24 and sum.spare_stones == 24
}

test "at the freeze, the stones that the queue drops are there to be had" {
  var valley = valley_with_queue(8399, 22, [20, 21])
  valley.step()
  expect valley.river.stones.bed.size == 47
  for goat in valley.goats[..2] { expect goat.sum.price == 23 and goat.sum.spare_stones == 47 }
}

// A digest of all that the notes could say before `end`, and of where each goat and cloud was.
fn story_of(seed: Int, end: Int) -> Int {
  var valley = Valley(seed), digest = 0
  while valley.time.tick + 1 < end {
    valley.step()
    if valley.time.tick % 20 != 0 { continue }
    var figures: List<Int> = [
      valley.river.toll, valley.river.bridge, valley.river.ford, valley.depth(),
      valley.meadow.clover(:west), valley.meadow.clover(:east), valley.reckoning?.forecast() else 0,
    ]

    for puff in valley.weather.puffs { figures.push((1400.0 * puff.across).to_int_clamped()) }
    for goat in valley.goats {
      figures.extend([goat.sum.hunger, goat.sum.greener, goat.sum.price, goat.sum.depth])
      figures.extend([Int(goat.bank), goat.ticks_at_task])
      figures.extend([goat.spot.out, goat.spot.along].map(it => it.round().to_int_clamped()))
    }

    for figure in figures { digest = (31 * digest + figure) % 1_000_000_007 }
  }

  digest
}

// These ticks and digests are from the program as it was before bridges could collapse.
test "until its first collapse, a valley that's left alone tells the story that it always has" {
  (seed, collapse, story) = each(
    (1, 7193, 916_706_938),
    (2, 49_881, 922_641_443),
    (3, 39_745, 906_493_906),
    (5, 17_737, 343_927_266),
    (10, 49_776, 133_216_440),
    (11, 18_651, 692_570_798),
    (20, 40_629, 603_521_208),
  )
  expect story_of(seed, collapse) == story

  var valley = Valley(seed)
  while valley.river.collapsed_at is none { valley.step() }
  expect valley.time.tick == collapse
}

test "a valley that's left alone tells the same story for seven years, collapses and all" {
  (seed, story) = each((1, 778_621_723), (2, 840_450_035), (11, 905_871_928))
  expect story_of(seed, 7 * calendar.year_length + 1) == story
}

// These digests are from the program as it was before goats could be nudged.
test "with rain and clover but no nudge, a valley tells the story that it always has" {
  var stories = List<Int>()
  for seed in 1..=6 {
    var digest = 0
    meddlings = List<Meddling>.filled_by(40, i => match i % 5 {
      0 => :clover(:east, 10, 100)
      2 => :clover(:west, 40, 200)
      3 => :storm(u8(i))
      else => :wait
    })

    live_through(u16(seed), meddlings, (_, valley) => {
      for id, goat in valley.goats {
        held = valley.river.stones.mouths[id].size
        (sum, out) = (goat.sum, goat.spot.out.round().to_int_clamped())
        for figure in [
          sum.time.tick,
          sum.wish(),
          sum.price,
          sum.spare_stones,
          sum.depth,
          held,
          out,
        ] {
          digest = (31 * digest + figure + goat.ticks_at_task) % 1_000_000_007
        }
      }
    })

    stories.push(digest)
  }

  expect stories == [66_677_198, 663_358_659, 621_471_668, 478_339_433, 645_257_144, 375_098_201]
}
