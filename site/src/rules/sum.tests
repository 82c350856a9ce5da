import ./fixtures { plain_sum }

// Its wish is 12. The bridge costs it 7, and the ford 10.
const sum = Sum { ..plain_sum, hunger: 9, greener: 3, price: 7, spare_stones: 100, depth: 5 }

test "a goat takes the cheaper way, and the free one in a tie" {
  expect sum.decision() == :cross(:bridge)
  expect Sum { ..sum, price: 9 }.decision() == :cross(:bridge)
  expect Sum { ..sum, price: 10 }.decision() == :cross(:ford)
}

test "a goat stays unless its wish is greater than the cost" {
  expect Sum { ..sum, hunger: 5 }.decision() == :cross(:bridge)
  expect Sum { ..sum, hunger: 4 }.decision() == :stay
  expect Sum { ..sum, greener: -2 }.decision() == :stay
}

test "temperament weighs the same figures differently" {
  expect Sum { ..sum, temperament: :stingy }.decision() == :cross(:ford)
  expect Sum { ..sum, temperament: :dainty, price: 11 }.decision() == :cross(:bridge)
  expect Sum { ..sum, temperament: :greedy, hunger: 3 }.decision() == :cross(:bridge)
}

test "a goat can't pay with stones that aren't there, or wade out of its depth" {
  starving = Sum { ..sum, hunger: 40, spare_stones: 6 }
  expect Sum { ..starving, spare_stones: 7 }.decision() == :cross(:bridge)
  expect Sum { ..starving, depth: 14 }.decision() == :cross(:ford)
  expect Sum { ..starving, depth: 15 }.decision() == :stay
}

test "the faintest wish is enough for the ice, and none is enough for the flood" {
  expect Sum { ..sum, water: :frozen, hunger: 1, greener: 0 }.decision() == :cross(:ice)
  expect Sum { ..sum, water: :frozen, hunger: 0, greener: 0 }.decision() == :stay
  expect Sum { ..sum, water: :flood, hunger: 1000 }.decision() == :stay
}

test "no sum chooses a bridge that's shut, and the ford and the ice work as usual" {
  shut = Sum { ..sum, price: 1, is_shut: true }
  expect shut.decision() == :cross(:ford)
  expect Sum { ..shut, hunger: 99, depth: 15 }.decision() == :stay
  expect Sum { ..shut, water: :frozen }.decision() == :cross(:ice)
}
