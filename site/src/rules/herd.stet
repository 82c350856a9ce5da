// The goats take their turns, in order of id. errands.stet has what each of them does.
import random { Rng }
import ./calendar { Time }
import ./errands
import ./fresh_sum { sum_for }
import ./goat { Goat }
import ./meadow { Meadow }
import ./river { River }
import ./specs/queue
import ./specs/tick_proof
import ./specs/turn { Scene }
import ./stones { GoatId, goat_count }
import ./weather { Weather }

// Every goat is there, with no stones but its toll, and only chose the bridge over open water.
pub spec fn is_fair_herd(goats: [Goat], river: River) -> Bool {
  goats.size == goat_count and every id, goat in goats {
    goat.id == id
      and errands.has_fair_mouthful(goat, river)
      and (goat.sum.water == :open or not goat.task.needs_stones())
  }
}

pub fn tend_herd(
  edit goats: List<Goat>,
  edit river: River,
  edit meadow: Meadow,
  weather: Weather,
  time: Time,
  edit rng: Rng,
) {
  spec before = old Scene { time, river, goats, meadow, weather }
  proved require is_fair_herd(goats, river) and queue.is_orderly(goats, river)
  claim is_fair_herd(goats, river)
  claim if time.water() == :open {
    queue.is_orderly(goats, river)
  } else {
    queue.length(goats) == 0
  }

  claim tick_proof.is_partway(before, Scene { time, river, goats, meadow, weather }, goat_count)

  for id in 0..goat_count {
    // Each turn adds to a fair tick. At the freeze, the queue has gaps until all of it has left.
    invariant tick_proof.is_partway(before, Scene { time, river, goats, meadow, weather }, id)
    invariant if time.water() == :open {
      queue.is_orderly(goats, river)
    } else {
      every done in 0..id { not goats[done].task.needs_stones() }
    }

    spec was = Scene { time, river, goats, meadow, weather }
    tend(id, edit goats, edit river, edit meadow, weather, time, edit rng)
    proof tick_proof.add_turn(before, was, Scene { time, river, goats, meadow, weather }, id)
  }
}

fn tend(
  id: GoatId,
  edit goats: List<Goat>,
  edit river: River,
  edit meadow: Meadow,
  weather: Weather,
  time: Time,
  edit rng: Rng,
) {
  proved require is_fair_herd(goats, river)
  proved require time.water() != :open or queue.is_orderly(goats, river)
  claim is_fair_herd(goats, river)
  claim if time.water() == :open {
    queue.is_orderly(goats, river)
  } else {
    not goats[id].task.needs_stones()
  }

  claim tick_proof.is_one_turn(
    old Scene { time, river, goats, meadow, weather },
    Scene { time, river, goats, meadow, weather },
    id,
  )

  fresh = sum_for(goats[id], goats, river, meadow, weather, time)
  errands.act(edit goats[id], edit river, fresh, time)
  errands.graze(edit goats[id], edit meadow, time, edit rng)

  // The prover can find this by itself, but only just.
  proof if time.water() == :open {
    queue.stays_orderly(old goats, old river, id, goats[id], river)
  }
}
