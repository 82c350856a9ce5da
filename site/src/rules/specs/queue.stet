// What claims say about the queue, which is every goat that has chosen the bridge and hasn't paid
// yet. None of this runs.
import ../goat { Goat }
import ../herd { is_fair_herd }
import ../river { River }
import ../stones { GoatId, stone_count }
import ../valley { Valley }

pub spec fn length(goats: [Goat]) -> Int { goats.count(goat => goat.task.needs_stones()) }

// All that it's going to pay.
pub spec fn dues(goats: [Goat]) -> Int { goats.sum(due_from) }

pub spec fn due_from(goat: Goat) -> Int {
  if goat.task.needs_stones() { goat.sum.price } else { 0 }
}

// The toll that a goat would meet if all the others in the queue went first.
pub spec fn last_price(goats: [Goat], river: River, goat: Goat) -> Int {
  river.toll + length(goats) - Int(goat.task.needs_stones())
}

// Its prices are the toll and the numbers that come next, once each.
pub spec fn holds_each_price_once(goats: [Goat], toll: Int) -> Bool {
  every i, goat in goats {
    if goat.task.needs_stones() {
      toll <= goat.sum.price < toll + length(goats) and every j, other in goats {
        if j != i and other.task.needs_stones() { other.sum.price != goat.sum.price }
      }
    }
  }
}

// Once it has paid, the piers will hold 1 + 2 + 3 + … up to its last price, and there are that
// many.
pub spec fn can_be_paid_for(goats: [Goat], river: River) -> Bool {
  (takings, last) = (river.stones.piers.size + dues(goats), river.toll + length(goats) - 1)
  2 * takings == last * (last + 1) and takings <= stone_count
}

pub spec fn is_orderly(goats: [Goat], river: River) -> Bool {
  opaque
  holds_each_price_once(goats, river.toll) and can_be_paid_for(goats, river)
}

pub proof fn is_orderly_when_empty(goats: [Goat], river: River) {
  claim if length(goats) == 0 { is_orderly(goats, river) }
}

// The bridge would stop for the year if the queue were waiting for a price that nobody had.
pub proof fn someone_is_next(valley: Valley) {
  claim if length(valley.goats) > 0 {
    any goat in valley.goats {
      goat.task.needs_stones() and goat.sum.price == valley.river.toll
    }
  }

  (waiting, toll) = (valley.goats.filter(goat => goat.task.needs_stones()), valley.river.toll)
  pigeonhole_in_range(waiting, goat => goat.sum.price, toll, toll + waiting.size)
}

// So it would if a goat that was short of its price found the ford bare.
pub proof fn the_ford_has_enough(valley: Valley, id: GoatId) {
  claim if valley.goats[id].task.needs_stones() {
    valley.goats[id].sum.price <= valley.river.stones.mouths[id].size + valley.river.stones.bed.size
  }
}

// A goat in the queue has the last price just when no other is waiting behind it.
pub proof fn only_the_last_has_the_last_price(goats: [Goat], river: River, id: GoatId) {
  require id < goats.size, is_orderly(goats, river), goats[id].task.needs_stones()
  claim (goats[id].sum.price != last_price(goats, river, goats[id])) == any other in goats {
    other.task.needs_stones() and other.sum.price > goats[id].sum.price
  }

  waiting = goats.filter(goat => goat.task.needs_stones())
  pigeonhole_in_range(waiting, goat => goat.sum.price, river.toll, river.toll + waiting.size)
}

// A queue stays orderly if one goat keeps its place, pays from the front, or joins or leaves at
// the back.
pub proof fn stays_orderly(goats: [Goat], river: River, id: GoatId, goat: Goat, now: River) {
  require id < goats.size, is_orderly(goats, river)
  require if goats[id].task.needs_stones() and not goat.task.needs_stones() {
    (goats[id].sum.price == river.toll and now.toll == river.toll + 1)
      or (goats[id].sum.price == last_price(goats, river, goats[id]) and now.toll == river.toll)
  } else {
    now.toll == river.toll
  }

  require if goat.task.needs_stones() {
    if goats[id].task.needs_stones() {
      goat.sum.price == goats[id].sum.price
    } else {
      goat.sum.price == river.toll + length(goats)
        and goat.sum.price <= stone_count - river.stones.piers.size - dues(goats)
    }
  }

  claim is_orderly(goats.with_item_at(id, goat), now)
}

pub proof fn only_the_queue_holds_stones(goats: [Goat], river: River) {
  require is_fair_herd(goats, river)
  claim if length(goats) == 0 {
    river.stones.bed.size + river.stones.piers.size == stone_count
  }

  // A goat with a stone in its mouth would be in the queue.
  prove every id, mouth in river.stones.mouths { mouth.is_empty() or goats[id].task.needs_stones() }
}
