import ./fixtures { pay_tolls, river_after }

fn dusk(day: Size) -> Time { Time { tick: 1200 * day + 800 } }

fn night(day: Size, crossings: Int, last: Reckoning? = none) -> Reckoning {
  reckon(dusk(day), river_after(crossings), 5, false, last)
}

test "the trolls add up correctly, and then get carried away" {
  // Four goats a day for 100 days makes 412 in all, who pay 412 × 413 / 2.
  expect night(3, 12, last: night(2, 8)).sums() == [
    "Counted at dusk:",
    "1 + 2 + … + 12 = 78 stones",
    "4 new goats in a day.",
    "So in 100 days: 85,078",
    "And in the end: ∞",
  ]
}

test "a day without goats doesn't dent the forecast" {
  expect night(3, 3, last: night(2, 3)).sums()[1..4]
    == ["1 + 2 + 3 = 6 stones", "No new goats. Call it 1.", "So in 100 days: 5,356"]
}

test "the count starts again after the flood" {
  var river = river_after(20)
  river.topple(1, 0)
  pay_tolls(edit river, 1)
  spring = reckon(dusk(9), river, 5, false, night(8, 20))
  expect spring.sums()[1..3] == ["Takings = 1 stone", "1 new goat in a day."]
  expect spring.plight() == :flooded_out
}

test "the takings are the standing bridge's, and the new goats are those on any bridge" {
  var river = river_after(22)
  for tolls in [9, 2] {
    river.collapse(Time { tick: 6500 })
    pay_tolls(edit river, tolls)
  }

  // Four more crossed the first bridge, nine the second and two the third.
  expect reckon(dusk(5), river, 5, false, night(4, 18)).sums()[1..3]
    == ["1 + 2 = 3 stones", "15 new goats in a day."]
}

test "a collapse is excused at the first dusk after it, even in winter, and not at the next" {
  var river = river_after(22)
  river.collapse(Time { tick: 8399 })
  first = reckon(dusk(7), river, 5, false, night(6, 22))
  expect first.plight() == :collapsed
  expect reckon(dusk(8), river, 5, false, first).plight() == :frozen_out

  // The same day of another year gets another excuse.
  excuses = List.filled_by(7, year => Reckoning { ..first, time: dusk(9 * year + 6) }.theory())
  expect Set.of(excuses).size == 7
}

test "the theory fits the plight" {
  expect night(3, 12).plight() == :thriving
  expect Reckoning { ..night(3, 12), is_raining: true }.plight() == :rained_on
  expect Reckoning { ..night(3, 12), depth: 15 }.plight() == :unrivaled
  expect night(3, 12, last: night(2, 12)).plight() == :shunned
  expect night(6, 24).plight() == :out_of_stones
  expect night(7, 24).plight() == :frozen_out
  expect night(9, 0).plight() == :flooded_out
}
