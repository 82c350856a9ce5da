// Known valleys, in which a visitor nudges a goat to think again.
import random
import ../working
import ./fixtures {
  biscuit, euclid, farthing, gruff, known_valley, opening_tick, puddle, run_to, wobble,
}
import ./goat { Goat, Passage, per_chew }
import ./land { Bank, Spot }
import ./stones { GoatId }
import ./sum { Way }
import ./valley { Valley }

// Runs until some goat fits a description, and returns the first that does.
fn run_until(edit valley: Valley, fits: fn(Goat) -> Bool) -> GoatId {
  loop {
    if valley.goats.first_where(fits) is some(goat) { return goat.id }
    valley.step()
  }
}

fn sketch_three_in_the_east(edit valley: Valley) {
  for i in 1..=3 {
    valley.sketch_clover(:east, Spot { out: 150.0, along: 250.0 * F64(i) })
  }
}

fn tempt_to_stay(edit valley: Valley, id: GoatId) {
  for _ in 0..20 {
    valley.sketch_clover(valley.goats[id].bank, Spot { out: 200.0, along: 500.0 })
  }
}

fn figures(goat: Goat) -> Text {
  (working.wish_lines(goat.sum) + working.cost_lines(goat.sum)).map(it => it.figures).join("|")
}

fn decision(goat: Goat) -> Text {
  "{working.reason(goat.sum)} {working.verdict(goat.sum.decision())}"
}

fn doing(valley: Valley, id: GoatId) -> Text {
  working.doing(valley.goats[id], valley.river, valley.time)
}

const farthings_figures = "11 × 1 = 11|+ 24|= 35|15 stones × 3 = 45|9 hooves × 2 = 18"

test "five nudges get Farthing one sum, on the next tick, and he acts on it" {
  var valley = known_valley(seed: 11)
  stale = copy valley.goats[farthing].sum
  expect (stale.hunger, stale.price, stale.depth) == (9, 14, 10) and stale.decision() == :stay
  sketch_three_in_the_east(edit valley)
  for _ in 0..5 { valley.nudge(farthing) }
  expect valley.goats[farthing].is_nudged and valley.goats[farthing].sum == stale

  valley.step()
  expect figures(valley.goats[farthing]) == farthings_figures
  expect decision(valley.goats[farthing]) == "35 beats 18, so wade"
  expect doing(valley, farthing) == "Heading for the ford." and not valley.goats[farthing].is_nudged
  for _ in 0..5 { valley.step() }
  expect valley.goats[farthing].sum.time.tick == opening_tick + 1
}

test "Wobble thinks without finishing a mouthful" {
  var valley = known_valley(seed: 11)
  expect valley.goats[wobble].chewing > 1
  expect working.thought_verdict(valley.goats[wobble]) == "paid the toll"
  valley.nudge(wobble)
  valley.step()
  goat = valley.goats[wobble]
  expect figures(goat).starts_with("14 × 1 = 14|− 6|")
  expect decision(goat) == "8 doesn't beat 15, so stay here"
  expect working.date(goat.sum) == "Worked out in year 2, summer, day 2 of 3."
  expect working.thought_verdict(goat) == "stay here"
}

test "two goats think on the same tick" {
  var valley = known_valley(seed: 11)
  sketch_three_in_the_east(edit valley)
  valley.nudge(farthing)
  valley.nudge(wobble)
  valley.step()
  expect figures(valley.goats[farthing]) == farthings_figures
  expect decision(valley.goats[wobble]) == "−10 doesn't beat 15, so stay here"
}

test "Euclid wakes, fetches his stones in the dark, and pays the next toll" {
  var valley = known_valley(seed: 11, ticks: 3150)
  expect valley.goats[euclid].sum.time.season() == :summer
  valley.nudge(euclid)
  valley.step()
  goat = copy valley.goats[euclid]
  expect goat.sum.hunger == 30 and figures(goat).ends_with("|22 hooves, over my head")
  expect decision(goat) == "30 beats 24, so pay the toll"
  expect working.date(goat.sum) == "Worked out in year 2, autumn, night 1 of 2."

  valley.step()
  expect valley.time.is_night() and valley.goats[euclid].spot != goat.spot
  expect doing(valley, euclid) == "Fetching stones from the ford: 0 of 24."
  while valley.river.toll == 24 { valley.step() }
  expect doing(valley, euclid).starts_with("Paid 24") and valley.goats[euclid].ticks_at_task == 0
}

test "Gruff wakes, decides to stay, and sleeps until dawn" {
  var valley = known_valley(seed: 11, ticks: 3150)
  valley.nudge(gruff)
  valley.step()
  woken = copy valley.goats[gruff]
  expect decision(woken) == "11 doesn't beat 24, so stay here"
  expect working.date(woken.sum) == "Worked out in year 2, autumn, night 1 of 2."
  while valley.time.is_night() {
    expect doing(valley, gruff) == "Asleep on the west bank."
    expect valley.goats[gruff].sum == woken.sum and valley.goats[gruff].spot == woken.spot
    valley.step()
  }
}

test "a goat that's nudged just after a collapse finds the bridge shut" {
  var valley = known_valley(seed: 5, ticks: 3150)
  expect valley.goats[gruff].bank == :east
  valley.nudge(gruff)
  valley.step()
  expect figures(valley.goats[gruff]).ends_with("|1 stone, but it's shut|6 hooves × 2 = 12")
  expect decision(valley.goats[gruff]) == "44 beats 12, so wade"
}

test "in a flood, a nudged goat is told that there's no way over" {
  var valley = known_valley(seed: 11, ticks: 7259)
  for id in 0..8 { valley.nudge(id) }
  valley.step()
  expect valley.time.is_flood_crest()
  for goat in valley.goats {
    expect goat.sum.time == valley.time and decision(goat) == "There's no way over, so stay here"
  }
}

test "a goat on its way to the ford or the ice thinks at once, and may turn back" {
  way = each(Way.ford, Way.ice)
  var valley = known_valley(seed: 11)
  id = run_until(edit valley, goat => goat.task == :approaching(way))
  tempt_to_stay(edit valley, id)
  valley.nudge(id)
  valley.step()
  expect valley.goats[id].sum.time == valley.time and valley.goats[id].task == :grazing
}

test "a goat in midstream lands when it would have, and thinks on the next tick" {
  passage = each(Passage.bridge, Passage.swim, Passage.ford, Passage.ice)
  var valley = known_valley(seed: 11)
  id = run_until(edit valley, it => it.task is :crossing(taken, _) and taken == passage)
  var alone = copy valley
  valley.nudge(id)
  while alone.goats[id].task is :crossing(_, _) {
    alone.step()
    valley.step()
    expect valley.goats[id].is_nudged and valley.goats[id].task == alone.goats[id].task
    expect valley.goats[id].sum == alone.goats[id].sum
  }

  valley.step()
  expect valley.goats[id].sum.time == valley.time and not valley.goats[id].is_nudged
  expect valley.goats[id].bank == alone.goats[id].bank
}

fn held(valley: Valley, id: GoatId) -> Int { valley.river.stones.mouths[id].size }

// The goats that have chosen the bridge, in the order that they'll pay.
fn queue_of(valley: Valley) -> List<GoatId> {
  valley.goats.filter(it => it.task.needs_stones()).sorted_by(it => it.sum.price).map(it => it.id)
}

// Valley 2 opens with Biscuit last of three in the queue, and about to fetch 11 stones.
test "the last in the queue keeps its price and its stones, if it still chooses the bridge" {
  stones = each(0, 5, 11)
  var valley = known_valley()
  while held(valley, biscuit) < stones { valley.step() }
  if stones == 11 {
    for _ in 0..30 { valley.step() }
  }

  before = copy valley
  valley.nudge(biscuit)
  valley.step()
  sum = copy valley.goats[biscuit].sum
  expect sum.time == valley.time and sum.decision() == :cross(:bridge)
  expect sum.price == 11 and sum.spare_stones == 300 - 55
  expect valley.river.stones.mouths[biscuit] == before.river.stones.mouths[biscuit]

  // With all its stones, it goes on to the bridge and not back to the ford.
  valley.step()
  expect (valley.goats[biscuit].task == :approaching(:bridge)) == (stones == 11)
  while valley.goats[biscuit].task.needs_stones() { valley.step() }
  expect doing(valley, biscuit).starts_with("Paid 11") and valley.goats[biscuit].sum == sum
}

test "the last in the queue can change its mind, and its stones go back to the ford" {
  var valley = known_valley()
  while held(valley, biscuit) < 11 { valley.step() }
  mouthful = copy valley.river.stones.mouths[biscuit]
  tempt_to_stay(edit valley, biscuit)
  valley.nudge(biscuit)
  valley.step()
  expect valley.goats[biscuit].task == :grazing and valley.goats[biscuit].sum.price == 11
  expect mouthful.all(stone => valley.river.stones.find(stone) == :river)
}

test "Puddle drops his stone to wade, which changes the depth, so he thinks again at the edge" {
  var valley = known_valley(seed: 122)
  for _ in 0..4 { valley.aim_cloud(:west) }
  run_to(edit valley, opening_tick + 1300)
  expect held(valley, puddle) == 1
  valley.nudge(puddle)
  for depth in [13, 12] {
    valley.step()
    goat = valley.goats[puddle]
    expect goat.sum.time == valley.time and goat.sum.depth == depth
    expect goat.task == :approaching(:ford) and held(valley, puddle) == 0
  }

  valley.step()
  expect valley.goats[puddle].task is :crossing(:ford, _)
}

test "a goat with others behind it pays and lands before it thinks, and they pay too" {
  var valley = known_valley()
  waiting = queue_of(valley)
  expect waiting.map(id => valley.goats[id].sum.price) == [9, 10, 11]
  (middle, sum) = (waiting[1], copy valley.goats[waiting[1]].sum)
  tempt_to_stay(edit valley, middle)
  valley.nudge(middle)
  while valley.goats[middle].task != :feasting(:bridge) {
    valley.step()
    expect valley.goats[middle].is_nudged and valley.goats[middle].sum == sum
  }

  valley.step()
  expect valley.goats[middle].sum.time == valley.time and not valley.goats[middle].is_nudged
  while valley.goats[biscuit].task.needs_stones() { valley.step() }
  expect doing(valley, biscuit).starts_with("Paid 11")
}

test "a queue that's nudged all at once can leave from the back, with no gap" {
  var valley = known_valley()
  while queue_of(valley).size < 3
      or queue_of(valley).any(id => valley.goats[id].bank != :west or held(valley, id) > 0) {
    valley.step()
  }

  (waiting, toll) = (queue_of(valley), valley.river.toll)
  tempt_to_stay(edit valley, waiting[0])
  for id in waiting { valley.nudge(id) }
  for _ in waiting {
    valley.step()
    left = queue_of(valley)
    expect left[..] == waiting[..left.size] and left.all(id => valley.goats[id].is_nudged)
  }

  expect queue_of(valley).is_empty() and valley.river.toll == toll
}

test "a collapse answers the nudge of a goat that was waiting in the queue" {
  var valley = known_valley(seed: 5, ticks: 3096)
  waiting = queue_of(valley)
  expect waiting.size == 2
  valley.nudge(waiting[0])
  valley.step()
  expect valley.river.collapsed_at == valley.time and valley.goats[waiting[0]].sum.is_shut
  fell = valley.time
  valley.step()
  expect valley.goats[waiting[0]].sum.time == fell and not valley.goats[waiting[0]].is_nudged
}

// Whether a goat can think at its turn in a tick. Those before it have had theirs by then.
fn is_free(id: GoatId, before: Valley, after: Valley) -> Bool {
  goat = before.goats[id]
  if goat.task is :crossing(_, _) { return false }
  if not goat.task.needs_stones() or after.time.water() != :open { return true }
  herd = after.goats[..id] + before.goats[id..]
  not herd.any(other => other.task.needs_stones() and other.sum.price > goat.sum.price)
}

// This keeps its own list of who's been nudged, through a year and more of a pestering visitor.
test "each nudge is answered by one sum, as soon as a plain model says, and within a day" {
  (seed, rarity) = (each(1, 2, 5, 11), each(3, 40, 400))
  var valley = known_valley(seed: seed)
  var rng = random.new(seed)
  var nudged_at = List<Int?>.filled(8, none)
  var longest_wait = 0
  for _ in 0..12_000 {
    if rng.below(rarity) == 0 {
      id: GoatId = rng.below(8)
      valley.nudge(id)
      nudged_at[id] = nudged_at[id] else valley.time.tick
    }

    if rng.below(200) == 0 {
      valley.sketch_clover(Bank.all[rng.below(2)], Spot { out: 200.0, along: 500.0 })
    }

    before = copy valley
    valley.step()
    for id, goat in valley.goats {
      (was, has_thought) = (before.goats[id], goat.sum.time == valley.time)
      if nudged_at[id] is some(tick) {
        longest_wait = max(longest_wait, valley.time.tick - tick)
        if valley.river.collapsed_at != valley.time {
          expect has_thought == is_free(id, before, valley)
        }
      } else if has_thought and was.task is :grazing | :feasting(_) {
        expect not valley.time.is_night() and was.chewing == 0 and was.ticks_at_task >= 239
      }

      hungrier = min(was.hunger + Int(valley.time.tick % 100 == 0), 30)
      expect goat.hunger == hungrier - 5 * Int(goat.chewing == per_chew)
      if has_thought { nudged_at[id] = none }
      expect goat.is_nudged == (nudged_at[id] is not none)
    }

    prices = queue_of(valley).map(id => Int(valley.goats[id].sum.price))
    expect prices == List.filled_by(prices.size, i => valley.river.toll + i)
  }

  expect 1 < longest_wait < 1200
}
