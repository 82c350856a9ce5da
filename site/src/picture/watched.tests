import ../rules/fixtures { known_valley }

// The page tests find a bubble by a `Watched` of their own, so this holds that to a plain bubble.
test "a watched goat's bubble starts at that goat, and follows it frame by frame" {
  (goat, ticks): (GoatId, Int) = (each(0..8), each(1, 15))
  var valley = known_valley(seed: 10), stage = Stage(valley)
  var watched = Watched(goat, stage), plain = Bubble(stage.poses[goat].middle())
  for _ in 0..300 / ticks {
    expect watched.goat == goat and watched.bubble == plain
    for _ in 0..ticks { valley.step() }
    stage.follow(valley)
    watched.follow(stage, ticks)
    plain.follow(stage.poses[goat].middle(), ticks)
  }
}
