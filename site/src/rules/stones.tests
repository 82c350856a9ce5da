import ./fixtures { farthing, gruff, puddle }

test "a stone goes from the river to a mouth to a pier, and back to the river" {
  var stones = Stones()
  expect stones.bed.size == 300 and stones.find(300) == :river
  stones.pick_up(farthing)
  stones.pick_up(puddle)
  stones.pick_up(farthing)
  expect stones.find(300) == :mouth(farthing) and stones.find(299) == :mouth(puddle)
  stones.wedge(farthing)
  expect stones.piers == [300, 298] and stones.in_mouths() == 1 and stones.find(300) == :pier
  stones.topple()
  expect stones.find(300) == :river and stones.bed.size == 299
  stones.spit_out(puddle)
  expect stones.bed.sorted() == Stones().bed
}

test "an empty river has nothing to give" {
  var stones = Stones()
  for _ in 0..301 { stones.pick_up(gruff) }
  expect stones.bed.is_empty() and stones.in_mouths() == 300
}
