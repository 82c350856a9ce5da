test "wherever a stone is, its tag is beside it and on the slate" (x: u16, y: u16) {
  stone = Point(F64(x % 1401), F64(y % 901))
  origin = tag_origin(stone)
  expect origin.x + 146.0 < layout.width and origin.y - 48.0 > 0.0
  expect origin == stone or stone.x > 1250.0 or stone.y < 52.0
  expect origin.distance_to(stone) < 160.0
}
