// The words in which claims say what comes of a nudge. None of this runs.
import ../calendar { Water }
import ../goat { Goat }
import ../stones { GoatId, Stone }
import ./turn { Scene }

// A nudge lasts until the goat's next sum and no longer, and a tick never makes one up.
pub spec fn lasts_until_a_sum(before: Goat, after: Goat) -> Bool {
  after.is_nudged == (before.is_nudged and not turn.has_new_sum(after))
}

// A nudged goat does a new sum unless it's crossing, or is in the queue with another behind it.
// `last_price` is the toll that it would meet if all the others went first.
pub spec fn is_heeded(before: Goat, after: Goat, water: Water, last_price: Int) -> Bool {
  is_counted_on =
    before.task.needs_stones() and before.sum.water == water and before.sum.price != last_price
  lasts_until_a_sum(before, after)
    and if before.is_nudged {
      turn.has_new_sum(after) == (before.task is not :crossing(_, _) and not is_counted_on)
    }
}

// A goat in the queue that thinks again, and still means to pay, has lost neither place nor stones.
pub spec fn costs_nothing(before: Goat, after: Goat, held: [Stone], holds: [Stone]) -> Bool {
  if before.task.needs_stones() and after.task.needs_stones() and turn.has_new_sum(after) {
    after.sum.price == before.sum.price and holds == held
  } else {
    true
  }
}

// Both of those, at one goat's turn in a tick.
pub spec fn is_answered(before: Scene, after: Scene, id: GoatId) -> Bool {
  (was, now) = (before.goats[id], after.goats[id])
  is_heeded(was, now, after.time.water(), turn.price_met(before, after, id))
    and costs_nothing(was, now, before.river.stones.mouths[id], after.river.stones.mouths[id])
}
