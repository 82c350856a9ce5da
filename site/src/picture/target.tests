import random
import ../rules/meadow { Meadow }

test "clouds go in the sky and clover on the banks" {
  expect medium_at(Point(700.0, 100.0)) == :cloud and medium_at(Point(5.0, 895.0)) == :clover
  expect medium_at(layout.midstream(500.0)) is none and medium_at(Point(-1.0, 100.0)) is none
}

test "wherever clover is sketched, the goats that eat it are on dry land and on the slate" {
  var rng = random.new(1)
  for x in 0..=1400 by 20 {
    for y in 480..=900 by 20 {
      (bank, spot) = plot_near(Point(F64(x), F64(y))) else continue
      var meadow = Meadow(edit rng)
      for _ in 0..30 { meadow.sketch(bank, spot) }
      for goat in 0..8 {
        seat = meadow.pick_spot(goat, bank, spot, edit rng)
        feet = layout.point_of(bank, seat)
        expect seat.out > 0.0 and 0.0 < feet.x < width and layout.horizon < feet.y < height
      }
    }
  }
}
