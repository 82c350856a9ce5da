// The words in which claims say what a goat did in one tick. None of this runs.
import ../calendar { Time, Water }
import ../goat { Goat, per_chew }
import ../land { Bank }
import ../meadow { Meadow, tufts_on }
import ../river { River }
import ../stones { GoatId, goat_count, stone_count }
import ../weather { Weather }
import ./queue

// A task's count of ticks is 0 only on the tick when it begins, as `keeps_to_its_sum` says.
pub spec fn has_new_sum(goat: Goat) -> Bool {
  goat.ticks_at_task == 0
    and goat.task is :grazing | :fetching | :approaching(:ford) | :approaching(:ice)
}

pub spec fn has_just_set_off(goat: Goat) -> Bool {
  goat.ticks_at_task == 0 and goat.task is :crossing(_, _)
}

pub spec fn has_just_paid(goat: Goat) -> Bool {
  goat.ticks_at_task == 0 and goat.task is :crossing(:bridge, _)
}

pub spec fn has_just_bitten(goat: Goat, bank: Bank) -> Bool {
  goat.chewing == per_chew and goat.bank == bank
}

pub spec fn payment(goat: Goat) -> Int {
  if has_just_paid(goat) { goat.sum.price } else { 0 }
}

// A goat carries on, starts the next part of its errand, or does a new sum. It skips no part, never
// turns back in midstream, and changes banks only as a crossing ends.
pub spec fn keeps_to_its_sum(before: Goat, after: Goat) -> Bool {
  has_landed = before.task is :crossing(_, _) and after.task is :feasting(_)
  if (after.bank != before.bank) != has_landed { return false }
  if has_new_sum(after) { return before.task is not :crossing(_, _) }
  if after.sum != before.sum { return false }
  if after.task == before.task { return after.ticks_at_task == before.ticks_at_task + 1 }
  after.ticks_at_task == 0 and match before.task {
    :fetching => after.task == :approaching(:bridge)
    :approaching(way) => after.task is :crossing(taken, _) and taken.way == way and taken != :swim
    :crossing(passage, length) =>
      after.task == :feasting(passage) and before.ticks_at_task + 1 >= length
    :grazing | :feasting(_) => false
  }
}

// A goat that has set off keeps its sum, and is on the far bank just when its time is up.
pub spec fn gets_across(before: Goat, after: Goat) -> Bool {
  :crossing(passage, length) = before.task else return true
  if after.sum != before.sum { return false }
  if before.ticks_at_task + 1 >= length { return after.bank != before.bank }
  after.bank == before.bank
    and after.ticks_at_task == before.ticks_at_task + 1
    and after.task is :crossing(now, still)
    and now.way == passage.way
    and still == length
}

// A crossing takes at most 490 ticks, which is the time to climb a bridge of every stone.
pub spec fn lands_in_time(goat: Goat) -> Bool {
  :crossing(_, length) = goat.task else return true
  goat.ticks_at_task < length and (goat.ticks_at_task > 0 or length <= 490)
}

// No goat sets off in a flood, out of its depth, or on the strength of a river that has changed
// since its sum.
pub spec fn sets_off_safely(goat: Goat, water: Water, depth: Int) -> Bool {
  if not has_just_set_off(goat) { return true }
  if goat.sum.water != water or water == :flood { return false }
  goat.task is not :crossing(:ford, _) or (goat.sum.depth == depth and depth <= 14)
}

// An idle goat only does a new sum by day, between mouthfuls. One on an errand does if the river
// has frozen or flooded, and otherwise only if it means to wade and the depth has changed. A nudged
// goat goes by `nudge.is_heeded` instead.
pub spec fn rethinks_for_a_reason(before: Goat, after: Goat, time: Time, depth: Int) -> Bool {
  if before.task is :fetching | :approaching(_) and before.sum.water != time.water() {
    return has_new_sum(after)
  }

  before.is_nudged or not has_new_sum(after) or match before.task {
    :grazing | :feasting(_) => not time.is_night() and before.chewing == 0
    :approaching(:ford) => before.sum.depth != depth
    else => false
  }
}

// The valley at any moment, even in the middle of a tick.
pub data Scene { time: Time, river: River, goats: List<Goat>, meadow: Meadow, weather: Weather }
  where goats.size == goat_count

// The ford is 3 hooves deep, one more for each 14 stones that are out of it, and what rain adds.
spec fn depth_without(stones: Int, weather: Weather) -> Int { 3 + stones / 14 + weather.swell() }

pub spec fn depth_in(scene: Scene) -> Int {
  depth_without(stone_count - scene.river.stones.bed.size, scene.weather)
}

// The goats take their turns in order of id. So what one of them met can be told from the valley
// before the tick and after it, and the rest of this file does that.
pub type Turns = Int where 0 <= it <= goat_count

pub spec fn toll_met(before: Scene, after: Scene, turns: Turns) -> Int {
  before.river.toll + after.goats[..turns].count(has_just_paid)
}

spec fn piers_met(before: Scene, after: Scene, turns: Turns) -> Int {
  before.river.stones.piers.size + after.goats[..turns].sum(payment)
}

pub spec fn has_taken_tolls(before: Scene, after: Scene, turns: Turns) -> Bool {
  after.river.toll == toll_met(before, after, turns)
    and after.river.stones.piers.size == piers_met(before, after, turns)
}

// The price in its sum is the toll that it meets, and that many stones go from its mouth to a pier.
pub spec fn pays_its_price(before: Scene, after: Scene, id: GoatId) -> Bool {
  (goat, mouthful) = (after.goats[id], before.river.stones.mouths[id])
  if not has_just_paid(goat) { return true }
  goat.sum.price == toll_met(before, after, id)
    and goat.sum.price == mouthful.size
    and (after.time.is_flood_crest()
      or every stone in mouthful { after.river.stones.piers.has(stone) })
}

pub spec fn looks_before_it_leaps(before: Scene, after: Scene, id: GoatId) -> Bool {
  sets_off_safely(after.goats[id], after.time.water(), depth_met(before, after, id))
}

pub spec fn holds_its_course(before: Scene, after: Scene, id: GoatId) -> Bool {
  rethinks_for_a_reason(before.goats[id], after.goats[id], after.time, depth_met(before, after, id))
}

// The stones in all the goats' mouths.
pub spec fn held_met(before: Scene, after: Scene, turns: Turns) -> Int {
  after.river.stones.mouths[..turns].sum(mouth => mouth.size)
    + before.river.stones.mouths[turns..].sum(mouth => mouth.size)
}

pub spec fn depth_met(before: Scene, after: Scene, id: GoatId) -> Int {
  depth_without(piers_met(before, after, id) + held_met(before, after, id), after.weather)
}

pub spec fn price_met(before: Scene, after: Scene, id: GoatId) -> Int {
  toll_met(before, after, id) + queue_met(before, after, id)
}

// The other goats that will pay first. If the river has just frozen, none will.
pub spec fn queue_met(before: Scene, after: Scene, id: GoatId) -> Int {
  if after.time.water() != :open { return 0 }
  queue.length(after.goats[..id]) + queue.length(before.goats[id + 1..])
}

// A goat met the clover that's left once `turns` goats have had theirs, and all that it and the
// goats after it have bitten off since.
pub spec fn clover_met(after: Scene, bank: Bank, id: GoatId, turns: Turns) -> Int {
  require id <= turns

  tufts_on(after.meadow, bank) + after.goats[id..turns].count(goat => has_just_bitten(goat, bank))
}
