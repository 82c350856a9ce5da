// The state of the page: the valley that's being watched, and how fast its days go by.
import router
import ./picture/stage { Stage }
import ./picture/watched { Watched }
import ./rules/calendar { day_length, ticks_per_second, year_length }
import ./rules/land { Bank, Spot }
import ./rules/stones { GoatId, Stone }
import ./rules/valley { Valley }

// We arrive on the second morning of the second summer, when there's a bridge and a ghost to see.
const arrival = year_length + 3 * day_length + 240

pub table Pace | label: Str | speed: F64 {
  amble        | "Amble"    | 1.0
  trot         | "Trot"     | 3.0
  gallop       | "Gallop"   | 10.0
}

// The pages of the notes.
pub table Topic | label: Str {
  goats         | "Goats"
  trolls        | "Trolls"
  stones        | "Stones"
}

pub var valley = arrive()
pub var stage = Stage(@valley)
pub var pace = Pace.amble
pub var is_paused = Window.matches_media("(prefers-reduced-motion: reduce)")

pub var watched: Watched? = none

// This changes only when a goat is chosen or put away, and not each time that its bubble moves.
pub live watched_goat: GoatId? = @watched?.goat

// The stone to follow, as it was typed.
pub var stone_number = ""
pub live followed: Stone? = Stone.of(@stone_number.trim().to_int() else 0)

pub var topic = Topic.goats

// An address such as ?valley=7 always tells the same story.
fn arrive() -> Valley {
  seed = router.query("valley")?.to_int() else Random.below(1_000_000)
  var found = Valley(seed)
  while found.time.tick < arrival { found.step() }
  found
}

// The part of a tick that has passed but hasn't been run yet.
var owed_ticks = 0.0

pub fn pass_time(seconds: F64) {
  if @is_paused { return }
  @owed_ticks += seconds * F64(ticks_per_second) * @pace.speed

  // Rounding keeps an uneven frame from running no ticks, and the next one two.
  var ticks = 0
  while @owed_ticks >= 0.5 {
    @valley.step()
    ticks += 1
    @owed_ticks -= 1.0
  }

  @stage.follow(@valley)
  if edit @watched is some(shown) { shown.follow(@stage, ticks) }
}

pub fn turn_to(chosen: Topic) { @topic = chosen }
pub fn ask_for_stone(number: Str) { @stone_number = number }

pub fn toggle_watching(goat: GoatId) {
  if @watched_goat != goat {
    @watched = Watched(goat, @stage)
  } else if @topic == :goats {
    @watched = none
  }

  @topic = :goats
}

pub fn toggle_following(stone: Stone) {
  @stone_number = if @followed == stone and @topic == :stones { "" } else { "{stone}" }
  @topic = :stones
}

pub fn toggle_pause() { @is_paused = not @is_paused }

pub fn set_pace(chosen: Pace) { (@pace, @is_paused) = (chosen, false) }

pub fn smudge_cloud(across: F64, down: F64) { @valley.smudge_cloud(across, down) }
pub fn aim_cloud(bank: Bank) { @valley.aim_cloud(bank) }
pub fn sketch_clover(bank: Bank, spot: Spot) { @valley.sketch_clover(bank, spot) }

pub fn nudge_watched() {
  if @watched_goat is some(goat) { @valley.nudge(goat) }
}

pub fn scatter_clover(bank: Bank) {
  sketch_clover(bank, Spot {
    out: F64(100 + Random.below(150)),
    along: F64(120 + Random.below(760)),
  })
}
