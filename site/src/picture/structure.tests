test "the tallest bridge fits on the slate, with its stones under its deck" {
  reach: river.Reach = each(0, 1, 2, 3, 4)
  tallest = Structure { along: land.along(reach), courses: courses_for(300), number: 1, lean: 0.0 }
  deck = tallest.point(0.0, tallest.height())
  expect deck.y - 113.0 * tallest.scale() > 0.0
  for index in 0..300 { expect tallest.stone(index).y > deck.y }
}
