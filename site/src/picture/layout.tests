test "a spot is found where it's drawn" (bank: Bank, out: u8, along: u8) {
  spot = Spot { out: 1.0 + F64(out), along: 1.0 + 3.9 * F64(along) }
  (found_bank, found) = spot_at(point_of(bank, spot)) else panic("that isn't on a bank")
  expect found_bank == bank and found.distance_to(spot) < 0.001
}

test "the sky and the river aren't on either bank" {
  expect spot_at(Point(100.0, 499.0)) is none and spot_at(midstream(500.0)) is none
  expect spot_at(Point(100.0, 501.0))?.0 == :west and spot_at(Point(1300.0, 800.0))?.0 == :east
}
