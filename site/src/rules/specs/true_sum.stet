// What claims mean when they say that a sum is true. None of this runs.
import ../goat { Goat, characters }
import ../meadow { tufts_on }
import ../stones { GoatId, stone_count }
import ../sum { Sum }
import ./turn { Scene, Turns }

// Every claim that a sum is true comes down to this, so this is the one list of its figures.
// `goat` is as it was when it did the sum.
spec fn has_figures(sum: Sum, goat: Goat, scene: Scene, met: Met) -> Bool {
  sum.time == scene.time
    and sum.temperament == characters[goat.id].temperament
    and sum.hunger == goat.hunger
    and sum.greener == (if goat.bank == :west { met.east_lead } else { -met.east_lead })
    and sum.price == met.price
    and has_true_spare_stones(sum)
    and sum.depth == met.depth
    and sum.water == scene.time.water()
    and sum.is_shut == scene.river.is_shut(scene.time)
}

// The figures that one goat's turn can change for the next.
spec data Met { price: Int, depth: Int, east_lead: Int }

// It's true of the valley as that stands, for a goat that would meet a toll of `price`.
pub spec fn holds_in(sum: Sum, goat: Goat, scene: Scene, price: Int) -> Bool {
  has_figures(sum, goat, scene, Met {
    price,
    depth: turn.depth_in(scene),
    east_lead: tufts_on(scene.meadow, :east) - tufts_on(scene.meadow, :west),
  })
}

// If a goat did a sum in a tick, that's true of the valley as it was at that goat's turn. `after`
// is the valley once `turns` goats have had theirs.
pub spec fn held_at_its_turn(before: Scene, after: Scene, id: GoatId, turns: Turns) -> Bool {
  require id < turns

  if not turn.has_new_sum(after.goats[id]) { return true }
  has_figures(after.goats[id].sum, before.goats[id], after, Met {
    price: turn.price_met(before, after, id),
    depth: turn.depth_met(before, after, id),
    east_lead: turn.clover_met(after, :east, id, turns) - turn.clover_met(after, :west, id, turns),
  })
}

// Every stone is spare, but for the 1 + 2 + 3 + … that the lower prices take.
pub spec fn has_true_spare_stones(sum: Sum) -> Bool {
  opaque
  sum.price >= 1 and 2 * (stone_count - sum.spare_stones) == sum.price * (sum.price - 1)
}

// No goat is told that there are too few stones when there are enough, or the other way around.
pub proof fn stones_run_out_after_24_tolls(sum: Sum) {
  require has_true_spare_stones(sum)
  claim (sum.spare_stones < sum.price) == (sum.price > 24)
}
