import ../rules/calendar
import ./stage { Stage }
import ./target

test "the words are never over a goat that has stopped, even with clover under the sign" (
  seed: u16,
) {
  var valley = Valley(seed), stage = Stage(valley), highest = 0.0
  for tick in 0..2 * calendar.year_length {
    valley.step()
    if tick % 30 != 0 { continue }
    stage.follow(valley)
    sign = stage.ford_sign
    if tick % 1200 == 0 and target.plot_near(sign.middle()) is some((bank, spot)) {
      valley.sketch_clover(bank, spot)
    }

    near = stage.poses.filter(
      pose => pose.gait != :walking and (pose.feet.x - sign.foot.x).abs() < 140.0
    )
    for i in 0..55 {
      word = sign.middle() + Point(10.0 * F64(i % 11 - 5), 12.0 * F64(i / 11 - 2)) * sign.scale
      expect not near.any(pose => pose.covers(word))
    }

    // It stays down in the valley, and only goes up for a goat.
    expect sign.board().top > 380.0 and (sign.lift == 0.0 or not near.is_empty())
    highest = max(highest, sign.lift)
  }

  expect highest > 0.0
}
