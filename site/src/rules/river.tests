import ./fixtures { biscuit, duchess, gruff, pay, pip, river_after }

test "each goat pays one stone more than the last, and the ford deepens" {
  var river = River()
  expect river.dry_depth() == 3
  for count in 1..=7 { expect pay(edit river, count, count) }
  expect river.toll == 8 and river.stones.piers.size == 28 and river.dry_depth() == 5
}

test "the trolls refuse too few stones, and too many" {
  var river = River()
  expect not pay(edit river, gruff, 0) and not pay(edit river, biscuit, 2)
  expect river.toll == 1 and river.stones.in_mouths() == 2
}

test "a fall leaves a ghost, and puts the stones back in the river" {
  var river = river_after(4)
  river.topple(1, 0)
  expect river.ghosts
    == [Ghost { number: 1, year: 1, reach: 3, crossings: 4, stones: 10, fell_to: :flood }]
  expect river.toll == 1 and river.stones.bed.size == 300
}

test "there is always somewhere new to put the ford" (lucks: List<u8>) {
  var river = River()
  for year, luck in lucks {
    (bridge, ford) = (river.bridge, river.ford)
    river.topple(year, luck)
    expect river.ford != ford and river.ford != bridge
  }
}

test "a collapse returns every stone, moves nothing, and shuts the bridge for 360 ticks" {
  var river = river_after(4)
  for goat in [duchess, duchess, pip] { river.give_stone(goat) }
  expect not river.is_shut(Time { tick: 17_000 })
  river.collapse(Time { tick: 17_000 })
  expect river.ghosts
    == [Ghost { number: 1, year: 2, reach: 3, crossings: 4, stones: 10, fell_to: :strain }]
  expect river.toll == 1 and river.stones.bed.size == 300 and (river.bridge, river.ford) == (3, 1)
  expect [17_000, 17_359, 17_360].map(tick => river.is_shut(Time { tick })) == [true, true, false]
}
