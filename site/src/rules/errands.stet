// What one goat does in one tick.
import random { Rng }
import ./calendar { Time }
import ./goat { Goat, most_hunger, per_chew }
import ./land { Bank, Spot }
import ./meadow { Meadow, tufts_on }
import ./river { River }
import ./specs/nudge
import ./specs/turn
import ./stones { GoatId }
import ./sum { Sum }

const amble = 1.1
const trot = 2.7

// The hunger that one tuft of clover takes away.
const per_tuft = 5

// How long things take, in ticks.
const per_stone = 5
const per_bite = 50
const per_pang = 100
const between_sums = 240
const feast_length = 420
const wade_length = 170
const stroll_length = 190

// A goat never holds more stones than the price in its sum, nor any unless it's off to the bridge.
// It doesn't leave the ford with fewer, so the trolls never turn it away.
pub spec fn has_fair_mouthful(goat: Goat, river: River) -> Bool {
  held = river.stones.mouths[goat.id].size
  if goat.task == :approaching(:bridge) and held < goat.sum.price { return false }
  held == 0 or (goat.task.needs_stones() and held <= goat.sum.price)
}

// `fresh` is the sum that the goat would write if it did one now.
pub fn act(edit goat: Goat, edit river: River, fresh: Sum, time: Time) {
  // Stepping on to the bridge costs the price in the goat's sum, and nothing else costs anything.
  claim if turn.has_just_paid(goat) {
    river.stones.piers.size == old river.stones.piers.size + goat.sum.price
      and goat.sum.price == old river.toll
      and river.toll == old river.toll + 1
  } else {
    river.stones.piers == old river.stones.piers and river.toll == old river.toll
  }

  claim turn.sets_off_safely(goat, fresh.water, fresh.depth)
  claim turn.keeps_to_its_sum(old goat, goat) and turn.lands_in_time(goat)
  claim if fresh.water == time.water() {
    turn.rethinks_for_a_reason(old goat, goat, time, fresh.depth)
  }

  claim nudge.is_heeded(old goat, goat, fresh.water, fresh.price)
  claim goat.hunger == old goat.hunger
  claim if goat.bank != old goat.bank { old goat.task is :crossing(_, _) }
  claim goat.id == old goat.id and (goat.sum == old goat.sum or goat.sum == fresh)
  claim river.ghosts == old river.ghosts and river.collapsed_at == old river.collapsed_at
  claim if has_fair_mouthful(old goat, old river) { has_fair_mouthful(goat, river) }
  claim every other: GoatId {
    other == goat.id or river.stones.mouths[other] == old river.stones.mouths[other]
  }

  goat.count_tick()
  if is_due_a_sum(goat, fresh, time) or (goat.is_nudged and is_free_to_think(goat, fresh)) {
    keeps_its_place = fresh.decision() == :cross(:bridge) and fresh.price == goat.sum.price
    if not keeps_its_place { river.take_back(goat.id) }
    goat.rethink(fresh)
    return
  }

  match goat.task {
    :grazing => if not time.is_night() { _ = walk(edit goat, goat.goal, amble) }
    :feasting(_) => _ = walk(edit goat, goat.goal, trot)
    :fetching => fetch(edit goat, edit river)
    :approaching(:bridge) => queue(edit goat, edit river)
    :approaching(:ford) => go_to_ford(edit goat, river, fresh)
    :approaching(:ice) => go_to_ice(edit goat)
    :crossing(passage, length) => if goat.ticks_at_task >= length { goat.arrive(passage) }
  }
}

// An idle goat thinks again every so often, by daylight and between mouthfuls. One on an errand
// only does so if the river freezes or floods. `Valley.collapse` sees to those that lose a bridge.
fn is_due_a_sum(goat: Goat, fresh: Sum, time: Time) -> Bool {
  // Each goat has its own moment, so that they don't all wake and leave together.
  is_its_turn = not time.is_night() and goat.chewing == 0 and time.tick % 120 == goat.id * 15
  match goat.task {
    :grazing => is_its_turn and goat.ticks_at_task >= between_sums
    :feasting(_) => is_its_turn and goat.ticks_at_task >= feast_length
    :fetching | :approaching(_) => goat.sum.water != fresh.water
    :crossing(_, _) => false
  }
}

// A nudge has to wait for a goat that's in midstream, or whose toll others are counting on. A fresh
// price is the one at the back of the queue, so it's the goat's own only if nobody is behind it.
fn is_free_to_think(goat: Goat, fresh: Sum) -> Bool {
  if goat.task.needs_stones() { return fresh.price == goat.sum.price }
  goat.task is not :crossing(_, _)
}

// Returns whether the goat has got there.
fn walk(edit goat: Goat, goal: Spot, stride: F64) -> Bool {
  goat.spot = goat.spot.toward(goal, stride)
  goat.spot == goal
}

fn place_at_ford(goat: Goat, river: River) -> Spot {
  Spot { out: 14.0, along: land.along(river.ford) + 16.0 * (F64(goat.id) - 3.5) }
}

fn fetch(edit goat: Goat, edit river: River) {
  proved require goat.task == :fetching

  // One that kept its stones through a nudge needn't go back to the ford.
  if river.stones.mouths[goat.id].size >= goat.sum.price {
    goat.join_queue()
  } else if walk(edit goat, place_at_ford(goat, river), trot) {
    if goat.ticks_at_task % per_stone == 0 { river.give_stone(goat.id) }
  }
}

// A goat's price is also its place in the queue. Its turn comes when the toll has risen to match.
fn queue(edit goat: Goat, edit river: River) {
  proved require goat.task == :approaching(:bridge)

  // A long queue bends upstream, or its tail would be out of the valley.
  ahead = F64(goat.sum.price - river.toll)
  place = Spot {
    out: land.ladder_foot + 85.0 * min(ahead, 4.0).pow(0.75),
    along: land.along(river.bridge) - 55.0 * max(ahead - 4.0, 0.0),
  }

  if not walk(edit goat, place, trot) or goat.sum.price != river.toll { return }
  if river.take_toll(goat.id) { goat.set_off(:bridge, 190 + river.stones.piers.size) }
}

// The ford may have changed on the way there, so a goat checks its working at the water's edge.
fn go_to_ford(edit goat: Goat, river: River, fresh: Sum) {
  proved require goat.task == :approaching(:ford)

  if not walk(edit goat, place_at_ford(goat, river), trot) { return }
  if goat.sum.depth == fresh.depth { goat.set_off(:ford, wade_length) } else { goat.rethink(fresh) }
}

fn go_to_ice(edit goat: Goat) {
  proved require goat.task == :approaching(:ice)

  edge = Spot { ..goat.spot, out: 14.0 }
  if walk(edit goat, edge, trot) { goat.set_off(:ice, stroll_length) }
}

// A goat grows hungrier all the time. If it has no errand it eats, or looks for a place to.
pub fn graze(edit goat: Goat, edit meadow: Meadow, time: Time, edit rng: Rng) {
  // A bite takes one tuft from the goat's own bank.
  claim every bank: Bank {
    tufts_on(meadow, bank) == tufts_on(old meadow, bank) - Int(turn.has_just_bitten(goat, bank))
  }

  if time.tick % per_pang == 0 { goat.hunger = min(goat.hunger + 1, most_hunger) }
  goat.chewing = max(goat.chewing - 1, 0)
  if goat.task is not :grazing | :feasting(_) { return }

  has_just_landed = goat.task is :feasting(_) and goat.ticks_at_task == 0
  is_biting = goat.spot == goat.goal and not time.is_night() and time.tick % per_bite == goat.id
  if is_biting and goat.hunger < per_tuft { return }
  if is_biting and meadow.bite(goat.bank, goat.spot) {
    goat.hunger -= per_tuft
    goat.chewing = per_chew
  } else if is_biting or has_just_landed {
    goat.goal = meadow.pick_spot(goat.id, goat.bank, goat.spot, edit rng)
  }
}
