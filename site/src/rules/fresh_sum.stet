// How a sum is drawn up from the valley's figures. sum.stet has what it then decides.
import ./calendar { Time }
import ./goat { Goat, characters }
import ./herd { is_fair_herd }
import ./meadow { Meadow }
import ./river { River }
import ./specs/queue
import ./specs/true_sum
import ./stones { GoatId, stone_count }
import ./sum { Sum }
import ./weather { Weather }

pub fn depth_of(river: River, weather: Weather) -> Int { river.dry_depth() + weather.swell() }

// The sum that a goat would write if it did one now. Its price is for going after all the others.
pub fn sum_for(
  goat: Goat,
  goats: [Goat],
  river: River,
  meadow: Meadow,
  weather: Weather,
  time: Time,
) -> Sum {
  proved require is_fair_herd(goats, river) and identical(goat, goats[goat.id])
  claim if time.water() == :open {
    result.price == queue.last_price(goats, river, goat)
      and result.spare_stones
        == stone_count - river.stones.piers.size - queue.dues(goats) + queue.due_from(goat)
  } else {
    result.price == river.toll and result.spare_stones == stone_count - river.stones.piers.size
  }

  // A goat with another behind it in the queue never uses this sum.
  spec is_last = not goat.task.needs_stones() or goat.sum.price == result.price
  claim if time.water() != :open or (queue.is_orderly(goats, river) and is_last) {
    true_sum.has_true_spare_stones(result)
  }

  water = time.water()

  // A goat whose sum was for other water is about to give up its place, and any stones it holds.
  var ahead = 0, dues = 0
  for seen, other in goats {
    invariant water == :open or (ahead == 0 and dues == 0)
    invariant if water == :open {
      ahead == queue.length(goats[..seen]) - Int(goat.id < seen and goat.task.needs_stones())
        and dues == queue.dues(goats[..seen]) - Int(goat.id < seen) * queue.due_from(goat)
    }

    if other.id != goat.id and other.task.needs_stones() and other.sum.water == water {
      ahead += 1
      dues += other.sum.price
    }
  }

  sum_behind(ahead, dues - river.stones.in_mouths(), goat, river, meadow, weather, time)
}

// `ahead` goats will pay first, and `spoken_for` of the ford's stones are theirs.
pub fn sum_behind(
  ahead: Int,
  spoken_for: Int,
  goat: Goat,
  river: River,
  meadow: Meadow,
  weather: Weather,
  time: Time,
) -> Sum {
  Sum {
    time,
    temperament: characters[goat.id].temperament,
    hunger: goat.hunger,
    greener: meadow.greener_than(goat.bank),
    price: river.toll + ahead,
    spare_stones: river.stones.bed.size - spoken_for,
    depth: depth_of(river, weather),
    water: time.water(),
    is_shut: river.is_shut(time),
  }
}

// The sum that a goat begins with, on the west bank of a new valley.
pub fn first_sum(id: GoatId, hunger: Size, river: River, meadow: Meadow, time: Time) -> Sum {
  Sum {
    time,
    temperament: characters[id].temperament,
    hunger,
    greener: meadow.greener_than(:west),
    price: river.toll,
    spare_stones: river.stones.bed.size,
    depth: river.dry_depth(),
    water: time.water(),
    is_shut: false,
  }
}
