// The words in which claims say when a bridge collapses, and what that does. None of this runs.
import ../goat { Goat }
import ../river { ghost_of }
import ../stones { GoatId, stone_count }
import ./true_sum
import ./turn { Scene }

// This spells the strain out, so that a slip in `Strain` can't agree with it.
pub spec fn strain_in(scene: Scene) -> Int {
  on_bridge = scene.goats.count(goat => goat.task is :crossing(:bridge, _))
  scene.river.toll - 1 + 2 * on_bridge + scene.weather.swell()
}

pub spec fn is_due(scene: Scene) -> Bool { scene.time.water() == :open and strain_in(scene) > 30 }

// All that a collapse does, from the valley just before it to the valley just after.
pub spec fn leads_to(was: Scene, now: Scene) -> Bool {
  leaves_the_rest = now.time == was.time
    and identical(now.meadow, was.meadow)
    and identical(now.weather, was.weather)
    and now.river.bridge == was.river.bridge
    and now.river.ford == was.river.ford
  leaves_the_rest
    and now.time.water() == :open
    and now.river.toll == 1
    and now.river.stones.bed.size == stone_count
    and now.river.collapsed_at == now.time
    and now.river.ghosts == was.river.ghosts + [ghost_of(was.river, was.time.year(), :strain)]
    and every id: GoatId { befalls(was.goats[id], now.goats[id], now) }
}

// A goat on the bridge swims, one in the queue does a new sum, and any other carries on.
pub spec fn befalls(before: Goat, after: Goat, now: Scene) -> Bool {
  stays_put = after.id == before.id
    and after.bank == before.bank
    and after.hunger == before.hunger
    and identical(after.spot, before.spot)
  if before.task is :crossing(:bridge, length) {
    return stays_put
      and after.task == :crossing(:swim, length)
      and after.ticks_at_task == before.ticks_at_task
      and after.sum == before.sum
      and after.is_nudged == before.is_nudged
  }

  if not before.task.needs_stones() { return identical(after, before) }
  stays_put
    and turn.has_new_sum(after)
    and true_sum.holds_in(after.sum, after, now, now.river.toll)
    and after.sum.is_shut
    and not after.is_nudged
}
