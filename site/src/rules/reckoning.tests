fn river_after(crossings: Int) -> River {
  var river = River()
  for toll in 1..=crossings {
    for _ in 0..toll { river.give_stone(0) }
    _ = river.take_toll(0)
  }

  river
}

fn night(day: Size, crossings: Int, last: Reckoning? = none) -> Reckoning {
  reckon(Time { tick: 1200 * day + 800 }, river_after(crossings), 5, false, last)
}

test "the trolls add up correctly, and then get carried away" {
  // Four goats a day for 100 days makes 412 in all, who pay 412 × 413 / 2.
  expect night(3, 12, last: night(2, 8)).sums() == [
    "Counted at dusk:",
    "1 + 2 + … + 12 = 78 stones",
    "4 new goats in a day.",
    "So in 100 days: 85,078",
    "And in the end: ∞",
  ]
}

test "a day without goats doesn't dent the forecast" {
  expect night(3, 3, last: night(2, 3)).sums()[1..4]
    == ["1 + 2 + 3 = 6 stones", "No new goats. Call it 1.", "So in 100 days: 5,356"]
}

test "the count starts again after the flood" {
  expect night(9, 1, last: night(8, 20)).sums()[1..3]
    == ["Takings = 1 stone", "1 new goat in a day."]
}

test "the theory fits the plight" {
  expect night(3, 12).plight() == :thriving
  expect Reckoning { ..night(3, 12), is_raining: true }.plight() == :rained_on
  expect Reckoning { ..night(3, 12), depth: 15 }.plight() == :unrivaled
  expect night(3, 12, last: night(2, 12)).plight() == :shunned
  expect night(6, 24).plight() == :out_of_stones
  expect night(7, 24).plight() == :frozen_out
  expect night(9, 0).plight() == :flooded_out
}
