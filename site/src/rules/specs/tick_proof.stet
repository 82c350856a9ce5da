// The proof that eight fair turns make a fair tick. None of this runs.
import ../calendar
import ../herd { is_fair_herd }
import ../land { Bank }
import ../meadow { tufts_on }
import ../river { still_stands }
import ../stones { GoatId, goat_count, stone_count }
import ./nudge
import ./queue
import ./true_sum
import ./turn { Scene, Turns }

// What one goat's turn does, from the valley just before it to the valley just after.
pub spec fn is_one_turn(was: Scene, now: Scene, id: GoatId) -> Bool {
  (goat, mouthful) = (now.goats[id], was.river.stones.mouths[id])
  leaves_the_rest = now.time == was.time
    and identical(now.weather, was.weather)
    and identical(now.goats, was.goats.with_item_at(id, goat))
    and now.river.stones.mouths
      == was.river.stones.mouths.with_item_at(id, now.river.stones.mouths[id])
    and still_stands(was.river, now.river)
  pays_if_it_steps_on = if turn.has_just_paid(goat) {
    goat.sum.price == was.river.toll
      and goat.sum.price == mouthful.size
      and now.river.toll == was.river.toll + 1
      and now.river.stones.piers == was.river.stones.piers + mouthful
  } else {
    now.river.toll == was.river.toll and now.river.stones.piers == was.river.stones.piers
  }

  leaves_the_rest
    and pays_if_it_steps_on
    and turn.keeps_to_its_sum(was.goats[id], goat)
    and turn.sets_off_safely(goat, was.time.water(), turn.depth_in(was))
    and turn.rethinks_for_a_reason(was.goats[id], goat, was.time, turn.depth_in(was))
    and turn.lands_in_time(goat)
    and nudge.is_heeded(was.goats[id], goat, was.time.water(), price(was, id))
    and nudge.costs_nothing(was.goats[id], goat, mouthful, now.river.stones.mouths[id])
    and (not turn.has_new_sum(goat)
      or true_sum.holds_in(goat.sum, was.goats[id], was, price(was, id)))
    and every bank: Bank {
      tufts_on(now.meadow, bank)
        == tufts_on(was.meadow, bank) - Int(turn.has_just_bitten(goat, bank))
    }
}

spec fn price(scene: Scene, id: GoatId) -> Int {
  if scene.time.water() != :open { return scene.river.toll }
  queue.last_price(scene.goats, scene.river, scene.goats[id])
}

// The first few goats have had fair turns, and the rest are as they were before the tick.
pub spec fn is_partway(before: Scene, now: Scene, turns: Turns) -> Bool {
  opaque
  the_rest_wait = every later in turns..goat_count {
    identical(now.goats[later], before.goats[later])
      and now.river.stones.mouths[later] == before.river.stones.mouths[later]
  }

  the_rest_wait
    and still_stands(before.river, now.river)
    and turn.has_taken_tolls(before, now, turns)
    and turn.held_met(before, now, turns) == now.river.stones.mouths.sum(mouth => mouth.size)
    and (every bank: Bank {
      turn.clover_met(now, bank, 0, turns) == tufts_on(before.meadow, bank)
    })
    and every done in 0..turns {
      turn.keeps_to_its_sum(before.goats[done], now.goats[done])
        and turn.holds_its_course(before, now, done)
        and nudge.is_answered(before, now, done)
        and turn.lands_in_time(now.goats[done])
        and turn.pays_its_price(before, now, done)
        and turn.looks_before_it_leaps(before, now, done)
        and true_sum.held_at_its_turn(before, now, done, turns)
    }
}

pub proof fn add_turn(before: Scene, was: Scene, now: Scene, id: GoatId) {
  require is_partway(before, was, id), is_one_turn(was, now, id)
  claim is_partway(before, now, id + 1)

  // A turn doesn't change what that goat met, or any before it.
  prove every done in 0..=id {
    identical(now.goats[..done], was.goats[..done])
      and now.river.stones.mouths[..done] == was.river.stones.mouths[..done]
  }

  prove every done in 0..=id {
    turn.depth_met(before, now, done) == turn.depth_met(before, was, done)
  }

  prove turn.held_met(before, now, id + 1)
    == turn.held_met(before, was, id)
      + now.river.stones.mouths[id].size
      - was.river.stones.mouths[id].size
  prove turn.depth_met(before, was, id) == turn.depth_in(was)
  prove turn.looks_before_it_leaps(before, now, id)
  prove turn.toll_met(before, now, id) == was.river.toll
  prove was.river.stones.mouths[id] == before.river.stones.mouths[id]
  prove turn.pays_its_price(before, now, id)
  prove identical(was.goats, now.goats[..id] + before.goats[id..])
  prove turn.price_met(before, now, id) == price(was, id)
  prove nudge.is_answered(before, now, id)
  prove every done in 0..=id {
    every bank: Bank {
      turn.clover_met(now, bank, done, id + 1) == turn.clover_met(was, bank, done, id)
    }
  }

  prove every done in 0..=id { true_sum.held_at_its_turn(before, now, done, id + 1) }
}

// What follows once every goat has had its turn. `grown` is the valley just before the first did.
pub proof fn end_turns(before: Scene, grown: Scene, now: Scene) {
  require is_partway(grown, now, goat_count), is_fair_herd(now.goats, now.river)
  require now.time.tick == before.time.tick + 1
  require now.time.water() == :open or queue.length(now.goats) == 0
  require every bank: Bank {
    tufts_on(grown.meadow, bank) >= tufts_on(before.meadow, bank)
  }

  // The banks have only grown, and then been bitten.
  claim every bank: Bank {
    turn.clover_met(now, bank, 0, goat_count) >= tufts_on(before.meadow, bank)
  }

  // The crest comes in a flood, when nobody is queueing and nobody has paid.
  claim now.time.of_year() == (before.time.of_year() + 1) % calendar.year_length
  claim now.time.water() == :open or queue.dues(now.goats) == 0
  claim now.time.water() == :flood or not now.time.is_flood_crest()
  claim if now.time.water() == :flood {
    (every goat in now.goats { not turn.has_just_paid(goat) })
      and now.river.toll == grown.river.toll
      and now.river.stones.piers.size == grown.river.stones.piers.size
      and now.river.stones.bed.size + now.river.stones.piers.size == stone_count
  }

  queue.only_the_queue_holds_stones(now.goats, now.river)
}
