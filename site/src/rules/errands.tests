import ./fixtures { biscuit, gruff, plain_sum }

const noon = plain_sum.time
const for_bridge = plain_sum
const for_ford = Sum { ..for_bridge, price: 30 }

fn goat_with(sum: Sum, id: GoatId = gruff) -> Goat {
  Goat(id, :west, Spot { out: 200.0, along: 500.0 }, sum)
}

// Lets a goat get on with its errand, until that's over or a day has passed.
fn run_errand(edit goat: Goat, edit river: River, fresh: Sum) {
  for _ in 0..1200 {
    if goat.task is :grazing | :feasting(_) { return }
    act(edit goat, edit river, fresh, noon)
  }
}

test "a goat fetches its price, waits for those ahead, pays and crosses" {
  var river = River()
  var first = goat_with(for_bridge), second = goat_with(Sum { ..for_bridge, price: 2 }, id: biscuit)
  run_errand(edit second, edit river, for_bridge)
  expect second.task == :approaching(:bridge) and river.stones.mouths[biscuit].size == 2
  run_errand(edit first, edit river, for_bridge)
  run_errand(edit second, edit river, for_bridge)
  expect first.bank == :east and second.bank == :east and second.task == :feasting(:bridge)
  expect river.toll == 3 and river.stones.piers.size == 3 and river.stones.bed.size == 297
}

test "a goat that loses its footing keeps its sum, and lands when it would have" {
  var river = River(), walker = goat_with(for_bridge)
  while walker.task is not :crossing(_, _) { act(edit walker, edit river, for_bridge, noon) }
  for _ in 0..each(0, 100, 190) { act(edit walker, edit river, for_bridge, noon) }
  var swimmer = copy walker
  swimmer.lose_footing()
  while walker.bank == :west {
    expect swimmer.task == :crossing(:swim, 191) and swimmer.bank == :west
    act(edit walker, edit river, for_ford, noon)
    act(edit swimmer, edit river, for_ford, noon)
  }

  expect swimmer.task == :feasting(:swim) and swimmer.bank == :east and swimmer.sum == for_bridge
}

test "wading costs no stones" {
  var river = River(), goat = goat_with(for_ford)
  run_errand(edit goat, edit river, for_ford)
  expect goat.bank == :east and goat.task == :feasting(:ford) and river.stones.bed.size == 300
}

test "a goat that finds the ford deeper does its sum again" {
  var river = River(), goat = goat_with(for_ford)
  run_errand(edit goat, edit river, Sum { ..for_ford, depth: 10 })
  expect goat.bank == :west and goat.task == :grazing and goat.sum.depth == 10
}

test "a queueing goat gives its stones back when the river freezes, and strolls over" {
  var river = River(), goat = goat_with(Sum { ..for_bridge, price: 4 })
  run_errand(edit goat, edit river, for_bridge)
  expect river.stones.bed.size == 296
  run_errand(edit goat, edit river, Sum { ..for_bridge, water: :frozen })
  expect goat.task == :feasting(:ice) and river.stones.bed.size == 300 and river.toll == 1
}

test "a goat on its way to the ice turns back at the thaw" {
  var river = River(), goat = goat_with(Sum { ..for_bridge, water: :frozen })
  run_errand(edit goat, edit river, Sum { ..for_bridge, water: :flood })
  expect goat.bank == :west and goat.task == :grazing
}
