import ../rules/calendar
import ../rules/fixtures { known_valley }

fn is_on_slate(point: Point) -> Bool {
  0.0 < point.x < layout.width and 0.0 < point.y < layout.height
}

test "every goat, and every stone at rest, stays on the slate through three years" {
  var valley = Valley(each(1, 2, 3, 4)), stage = Stage(valley)
  for tick in 0..3 * calendar.year_length {
    valley.step()
    if tick % 20 != 0 { continue }
    stage.follow(valley)
    expect stage.poses.all(pose => is_on_slate(pose.feet))
    expect stage.stones.all(shown => shown.flown < 1.0 or is_on_slate(shown.at))
  }
}

test "every stone is shown in the place where the valley has it" {
  var valley = Valley(1), stage = Stage(valley)
  for tick in 0..calendar.year_length + 1000 {
    valley.step()
    if tick % 50 != 0 { continue }
    stage.follow(valley)
    for stone in 1..=300 {
      shown = stage.stone(stone)
      expect shown.place == valley.river.stones.find(stone)
      if shown.flown < 1.0 { continue }
      match shown.place {
        :river => expect layout.spot_at(shown.at) is none and shown.at.y > layout.horizon
        :mouth(goat) => expect (shown.at.x - stage.poses[goat].feet.x).abs() < 85.0
        :pier => expect shown.at.y < layout.y_at(land.along(valley.river.bridge))
      }
    }
  }
}

test "by midwinter the deck has settled on top of all that was paid" {
  var valley = Valley(2), stage = Stage(valley)
  while valley.time.tick < 9600 {
    valley.step()
    stage.follow(valley)
  }

  // Each pier has 95 stones: 44 in the first 29 courses, 32 in the next 13, and 19 in six more.
  expect valley.river.stones.piers.size == 190 and stage.structure.courses.is_near(48.0, 0.01)
}

test "the same bridge leans further under rain" {
  var dry = known_valley()
  var wet = copy dry, stage = Stage(dry)
  for _ in 0..12 { wet.aim_cloud(:west) }
  for _ in 0..200 {
    dry.step()
    wet.step()
    stage.follow(wet)
  }

  expect wet.river.stones.piers == dry.river.stones.piers
  expect stage.structure.lean.abs() > 1.15 * Stage(dry).structure.lean.abs()
}

test "at a collapse the deck drops without a jump, and the stones fly to the ford" {
  var valley = Valley(each(1, 5, 11)), stage = Stage(valley)
  while valley.river.collapsed_at is none {
    stage.follow(valley)
    valley.step()
  }

  var deck = stage.structure.point(0.0, stage.structure.height())
  lost = List.filled_by(300, i => i + 1).filter(stone => stage.stone(stone).place != :river)
  for age in 0..360 {
    stage.follow(valley)
    now = stage.structure.point(0.0, stage.structure.height())
    expect deck.y <= now.y + 0.001 and deck.distance_to(now) < 30.0
    if age >= 60 { expect stage.structure.height() < 0.001 }
    if age < 10 { expect lost.all(stone => stage.stone(stone).flown < 1.0) }
    deck = now
    valley.step()
  }

  expect lost.size > 250 and stage.structure.tumble is none
  expect stage.stones.all(shown => shown.flown == 1.0 and shown.place == :river)
}

test "a page that opens a second after a collapse has the deck and the swimmers down in the river" {
  var valley = Valley(each(1, 5, 11))
  while valley.river.collapsed_at is none { valley.step() }
  for age in 0..500 {
    opened = Stage(valley)
    for id, goat in valley.goats {
      if age < 60 or goat.task is not :crossing(:swim, _) { continue }
      expect opened.poses[id].feet.y.is_near(layout.y_at(opened.poses[id].along), 0.001)
    }

    if 60 <= age < 360 { expect opened.structure.height() < 0.001 }
    valley.step()
  }
}
