test "a stone goes from the river to a mouth to a pier, and back to the river" {
  var stones = Stones()
  expect stones.bed.size == 300 and stones.find(300) == :river
  stones.pick_up(3)
  stones.pick_up(5)
  stones.pick_up(3)
  expect stones.find(300) == :mouth(3) and stones.find(299) == :mouth(5)
  stones.wedge(3)
  expect stones.piers == [300, 298] and stones.in_mouths() == 1 and stones.find(300) == :pier
  stones.topple()
  expect stones.find(300) == :river and stones.bed.size == 299
  stones.spit_out(5)
  expect stones.bed.sorted() == Stones().bed
}

test "an empty river has nothing to give" {
  var stones = Stones()
  for _ in 0..301 { stones.pick_up(0) }
  expect stones.bed.is_empty() and stones.in_mouths() == 300
}
