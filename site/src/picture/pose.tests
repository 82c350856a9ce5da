import ../rules/errands
import ../rules/goat { Passage }
import ../rules/land { Spot }
import ../rules/river { River }
import ../rules/sum { Sum }

const bridge = Structure { along: 500.0, courses: 20.0, number: 1, lean: 0.0 }

fn crossing(passage: Passage, price: Int, depth: Int, percent: Int) -> Pose {
  sum = Sum {
    time: Time { tick: 3000 },
    temperament: :sensible,
    hunger: 99,
    greener: 0,
    price,
    spare_stones: 99,
    depth,
    water: :open,
    is_shut: false,
  }

  var goat = Goat(0, :west, Spot { out: land.ladder_foot, along: 500.0 }, sum)
  if goat.task == :fetching { goat.join_queue() }
  if goat.task != :approaching(passage.way) { panic("the goat chose another way") }
  goat.set_off(passage, 100)
  goat.ticks_at_task = percent
  pose_of(goat, none, bridge, Time { tick: 3000 })
}

test "a goat starts at the foot of the ladder, and is on the deck halfway over" {
  expect crossing(:bridge, 1, 9, 0).feet == bridge.ladder_foot(:west)
  halfway = crossing(:bridge, 1, 9, 50)
  expect halfway.feet.y.is_near(bridge.deck_end(:west).y, 0.01) and halfway.facing == 1.0
}

test "a wading goat sinks by the depth in its sum" {
  expect crossing(:ford, 99, 7, 50).sunk == 21.0 and crossing(:ford, 99, 14, 50).sunk == 42.0
  expect crossing(:ford, 99, 14, 0).sunk == 0.0
}

test "the last goat in the longest queue is still on the slate" (bank: land.Bank, luck: u8) {
  var river = River()
  river.topple(1, luck)
  sum = Sum {
    time: Time { tick: 3000 },
    temperament: :dainty,
    hunger: 30,
    greener: 0,
    price: 8,
    spare_stones: 272,
    depth: 3,
    water: :open,
    is_shut: false,
  }

  var goat = Goat(0, bank, Spot { out: 200.0, along: 500.0 }, sum)
  for _ in 0..1000 { errands.act(edit goat, edit river, sum, Time { tick: 3000 }) }
  expect goat.task == :approaching(:bridge)
  expect 20.0 < pose_of(goat, none, bridge, Time { tick: 3000 }).feet.x < 1380.0
}
