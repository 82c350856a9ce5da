import test_tabs { wait }
import ../helpers { Mirror, on_screen, open_valley, text_of, touch }
import ../rules/calendar
import ../rules/fixtures { duchess }
import ./pixels { has_digits, letters_of, nearby, shows, zoom_in }
import ./sky
import ./stage { Stage }
import ./target

test "the words are never over a goat that has stopped, even with clover under the sign" (
  seed: u16,
) {
  var valley = Valley(seed), stage = Stage(valley), highest = 0.0
  for tick in 0..2 * calendar.year_length {
    valley.step()
    if tick % 30 != 0 { continue }
    stage.follow(valley)
    sign = stage.ford_sign
    if tick % 1200 == 0 { target.sketch_at(edit valley, sign.middle()) }
    near = stage.poses.filter(
      pose => pose.gait != :walking and (pose.feet.x - sign.foot.x).abs() < 140.0
    )
    for i in 0..55 {
      word = sign.middle() + Point(10.0 * F64(i % 11 - 5), 12.0 * F64(i / 11 - 2)) * sign.scale
      expect not near.any(pose => pose.covers(word))
    }

    // It stays down in the valley, and only goes up for a goat.
    expect sign.board().top > 380.0 and (sign.lift == 0.0 or not near.is_empty())
    highest = max(highest, sign.lift)
  }

  expect highest > 0.0
}

test "the ford's sign gives the depth" with test_tabs {
  tab = open_valley()
  zoom_in(tab)
  scale = layout.scale_at(460.0)
  gauge = layout.point_of(:west, Spot { out: 160.0, along: 460.0 }) - Point(0.0, 58.0 * scale)
  expect [3, 6, 7].filter(depth => has_digits(tab, "{depth} deep", gauge, 1.25 * scale)) == [6]

  // Soon more stones have gone, which makes it 7 deep, and a passing cloud has added 2.
  tab.click("Trot")
  wait(2500ms)
  tab.click("Pause")
  expect [6, 7, 9].filter(depth => has_digits(tab, "{depth} deep", gauge, 1.25 * scale)) == [9]
}

// The foot of the ford's sign, and its scale.
fn sign_of(page: Mirror) -> (Point, F64) {
  river = page.valley.river
  spot = Spot { out: 160.0, along: land.along(river.ford) - 60.0 }
  foot = layout.point_of(if river.ford < river.bridge { :west } else { :east }, spot)
  (foot, layout.scale_at(spot.along))
}

// Whether every stroke on the ford's sign is bright, and has dark slate beside it.
fn can_read_sign(page: Mirror, depth: Str) -> Bool {
  wait(250ms)
  (foot, scale) = sign_of(page)
  light = 1.0 - 0.36 * sky.darkness(page.valley.time)
  [("Free ford", 84.0, 1.1), (depth, 58.0, 1.25)].all(((words, up, size)) => {
    middle = foot - Point(0.0, (up + page.stage.ford_sign.lift) * scale)
    strokes = letters_of(words, middle, size * scale).flat_map(it => it)

    // Where a letter's strokes cross, the nearest slate is a little further off.
    gap = on_screen(page.tab, Point(size * scale, 0.0))
    beside = List.filled_by(24, i => gap.turned(2.4 * F64(i)) * (if i < 12 { 2.1 } else { 2.8 }))
    shows(page.tab, strokes, nearby, pixel => F64(max(pixel.r, pixel.b)) > 140.0 * light, pits: 1)
      and shows(page.tab, strokes, beside, pixel => F64(max(pixel.r, pixel.g)) < 80.0 * light)
  })
}

test "the ford's sign can be read as Duchess passes, and she can be seen and touched"
    with test_tabs {
  set_time_limit(120s)
  var page = Mirror(11)
  zoom_in(page.tab)
  page.amble(4)
  expect can_read_sign(page, "9 deep") and not can_read_sign(page, "4 deep")

  middle = page.stage.poses[duchess].middle()
  flank = List.filled_by(15, i => middle + Point(9.0 * F64(i % 5 - 2), 8.0 * F64(i / 5 - 1)))
  expect flank.count(at => shows(page.tab, [at], nearby, pixel => pixel.r > pixel.g + 25)) > 7
  touch(page.tab, middle)
  expect text_of(page.tab, ".working h2") == "Duchess is dainty"
}

test "the ford's sign can be read while a goat sleeps by it" with test_tabs {
  set_time_limit(180s)
  var page = Mirror(1)
  page.gallop(30)
  zoom_in(page.tab)
  expect text_of(page.tab, ".date") == "Year 2, autumn, night 2 of 2"
  board = sign_of(page).0 - Point(0.0, 70.0)
  expect page.stage.poses.any(it => it.gait == :sleeping and it.middle().distance_to(board) < 40.0)
  expect can_read_sign(page, "24 deep")
}

test "whatever comes by the ford's sign, in any season, its words can be read" with test_tabs {
  set_time_limit(180s)
  var page = Mirror(each(1, 3, 5)), visits = 0
  zoom_in(page.tab)
  for _ in 0..16 {
    page.gallop(5)
    (foot, scale) = sign_of(page)
    board = foot - Point(0.0, 70.0 * scale)

    // Clover that's sketched just there brings the goats.
    touched = target.target_at(page.stage, board)
    if touched == :blank(:clover) {
      touch(page.tab, board)
      target.sketch_at(edit page.valley, board)
    }

    if touched is not some(:goat(_)) { continue }
    visits += 1
    expect can_read_sign(page, text_of(page.tab, ".ford dd"))
  }

  expect visits > 3
}
