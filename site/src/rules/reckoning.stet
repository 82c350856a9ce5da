// What the trolls chalk up each night. Their arithmetic is right, and their conclusions aren't.
import ./calendar { Time, day_length }
import ./river { River }
import ./sum { deepest_wade }
import ./stones

const forecast_days = 100

pub data Reckoning {
  time: Time,
  // The goats that have paid since the bridge last fell, and what they paid in all.
  crossings: Size,
  takings: Int,
  // The goats that have paid since the last reckoning, on any bridge.
  today: Int,
  // The bridges that have ever fallen, and whether one has collapsed since the last reckoning.
  fallen: Size,
  has_collapsed: Bool,
  depth: Int,
  is_raining: Bool,
}

pub fn reckon(
  time: Time,
  river: River,
  depth: Int,
  is_raining: Bool,
  last: Reckoning?,
) -> Reckoning {
  crossings = river.toll - 1
  (counted, known) = (last?.crossings else 0, last?.fallen else 0)
  lost = river.ghosts.filter(ghost => ghost.number > known)
  Reckoning {
    time,
    crossings,
    takings: river.stones.piers.size,
    today: lost.sum(ghost => Int(ghost.crossings)) + crossings - counted,
    fallen: river.ghosts.size,
    has_collapsed: lost.any(ghost => ghost.fell_to == :strain),
    depth,
    is_raining,
  }
}

// The takings if every day were like today. A day with no goats is put down to bad luck.
pub fn Reckoning.forecast(self) -> Int {
  goats = @crossings + forecast_days * max(@today, 1)
  goats * (goats + 1) / 2
}

pub fn Reckoning.sums(self) -> List<Text> {
  tolls = match @crossings {
    0 | 1 => "Takings"
    2 => "1 + 2"
    3 => "1 + 2 + 3"
    else => "1 + 2 + … + {@crossings}"
  }

  [
    "Counted at dusk:",
    "{tolls} = {@takings.with_noun("stone", "stones")}",
    if @today == 0 {
      "No new goats. Call it 1."
    } else {
      "{@today.with_noun("new goat", "new goats")} in a day."
    },
    "So in {forecast_days} days: {@forecast().with_commas()}",
    "And in the end: ∞",
  ]
}

// The note in the margin. The same plight gets another excuse on another night.
pub fn Reckoning.theory(self) -> Text {
  choices = theories(@plight())
  choices[(@time.tick / day_length + @time.year()) % choices.size]
}

pub type Plight =
  | collapsed
  | flooded_out
  | frozen_out
  | out_of_stones
  | shunned
  | unrivaled
  | rained_on
  | thriving

fn Reckoning.plight(self) -> Plight {
  if @has_collapsed { return :collapsed }
  if @time.season() == :winter { return :frozen_out }
  if @time.of_year() < day_length { return :flooded_out }
  if @takings == stones.stone_count { return :out_of_stones }
  if @today == 0 { return :shunned }
  if @depth > deepest_wade { return :unrivaled }
  if @is_raining { :rained_on } else { :thriving }
}

pub fn theories(plight: Plight) -> List<Text> {
  match plight {
    :collapsed => [
      "It did not collapse. It was lowered, briskly.",
      "The bridge was fine. The goats were too heavy.",
      "That was a test of the river. It passed.",
      "We now offer swimming, at no extra charge.",
      "It only creaked because it was happy.",
      "Too much weight on top. Next time, no top.",
      "Nobody told us that rain weighs anything.",
    ]
    :flooded_out => [
      "A once in a lifetime flood. Just like last year's.",
      "It fell because it was not tall enough.",
      "We have not lost the stones. They are liquid assets.",
    ]
    :frozen_out => [
      "Ice is a fad. Goats will miss the ladders.",
      "Someone has built a very low, very wide bridge. Find out who.",
      "Our assets are frozen. That means they will keep.",
    ]
    :out_of_stones => [
      "We have every stone there is. Now to get the rest.",
      "The river has stopped making stones. Have a word with it.",
      "300 is nearly ∞. It even looks a bit like it.",
    ]
    :shunned => [
      "No goats. They must be saving up.",
      "If nobody comes, the price is too low to be taken seriously.",
      "Today was a rounding error.",
    ]
    :unrivaled => [
      "The ford keeps getting deeper. Nobody knows why.",
      "The higher we go, the lower the ford. It must be jealous.",
      "Every goat now chooses us. This is called loyalty.",
    ]
    :rained_on => [
      "Rain is good for trade. Look into owning it.",
      "Soon we will be above the clouds. Charge them too.",
      "A wet goat is a paying goat.",
    ]
    :thriving => [
      "Stones come from goats. So we cannot run out.",
      "What goes up must go up.",
      "It is not wobbling. It is growing sideways.",
      "A higher bridge has a better view. So the price is fair.",
      "At this rate we reach the moon. Does the moon have goats?",
      "Eating goats: one dinner. Charging goats: ∞.",
      "Checked the sums twice. Got ∞ both times.",
    ]
  }
}
