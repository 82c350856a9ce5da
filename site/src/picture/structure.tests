test "the tallest bridge fits on the slate, with its stones under its deck" {
  reach: river.Reach = each(0, 1, 2, 3, 4)
  tallest = Structure { along: land.along(reach), courses: courses_for(300), number: 1, lean: 0.0 }
  deck = tallest.point(0.0, tallest.height())
  expect deck.y - 113.0 * tallest.scale() > 0.0
  for index in 0..300 { expect tallest.stone(index).y > deck.y }
}

test "each point of strain widens the sway" {
  widest = List.filled_by(31, strain => {
    List.filled_by(1200, tick => sway_at(F64(tick) / 60.0, F64(strain)).abs()).max() else 0.0
  })

  for strain in 1..=30 { expect widest[strain] > widest[strain - 1] }
  expect widest[30] > 2.0 * widest[13]
}
