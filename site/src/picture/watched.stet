// The goat whose working is shown, with the thought bubble that goes wherever it does.
import ../rules/stones { GoatId }
import ./bubble { Bubble }
import ./stage { Stage }

pub type Watched { pub readonly goat: GoatId, pub readonly bubble: Bubble }

pub fn Watched.new(goat: GoatId, stage: Stage) -> Watched {
  Watched { goat, bubble: Bubble(stage.poses[goat].middle()) }
}

// Catches up with a stage that has moved on by `ticks`.
pub fn Watched.follow(edit self, stage: Stage, ticks: Int) {
  @bubble.follow(stage.poses[@goat].middle(), ticks)
}
