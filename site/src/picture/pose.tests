import ../rules/errands
import ../rules/fixtures { gruff, plain_sum }
import ../rules/goat { Passage }
import ../rules/land { Spot }
import ../rules/river { Reach, River }
import ../rules/stones { GoatId }
import ../rules/sum { Sum }

const bridge = Structure { along: 500.0, courses: 20.0, number: 1, lean: 0.0 }

const eager = Sum { ..plain_sum, hunger: 99, spare_stones: 99, depth: 29 }

fn crossing(passage: Passage, price: Int, depth: Int, percent: Int) -> Pose {
  sum = Sum { ..eager, price, depth }
  var goat = Goat(gruff, :west, Spot { out: land.ladder_foot, along: 500.0 }, sum)
  if goat.task == :fetching { goat.join_queue() }
  if goat.task != :approaching(passage.way) { panic("the goat chose another way") }
  goat.set_off(passage, 100)
  goat.ticks_at_task = percent
  pose_of(goat, none, bridge, none, sum.time)
}

test "a goat starts at the foot of the ladder, and is on the deck halfway over" {
  expect crossing(:bridge, 1, 9, 0).feet == bridge.ladder_foot(:west)
  halfway = crossing(:bridge, 1, 9, 50)
  expect halfway.feet.y.is_near(bridge.deck_end(:west).y, 0.01) and halfway.facing == 1.0
}

test "a wading goat sinks by the depth in its sum" {
  expect crossing(:ford, 99, 7, 50).sunk == 21.0 and crossing(:ford, 99, 14, 50).sunk == 42.0
  expect crossing(:ford, 99, 14, 0).sunk == 0.0
}

// Each pose of a goat, from the tick on which the tallest bridge collapses under it until it lands.
fn after_collapse(id: GoatId, bank: land.Bank, stood: Structure, walked: Int) -> List<Pose> {
  sum = eager
  var goat = Goat(id, bank, Spot { out: land.ladder_foot, along: stood.along }, sum)
  goat.join_queue()
  goat.set_off(:bridge, 490)
  goat.ticks_at_task = walked
  var poses: List<Pose> = [pose_of(goat, none, stood, none, sum.time)]
  goat.lose_footing()
  for age in 0..490 - walked {
    now = Time { tick: sum.time.tick + age }
    poses.push(pose_of(goat, none, stood, Wreck { stood, time: sum.time }, now))
    goat.count_tick()
  }

  poses
}

test "from anywhere on any bridge, a goat drops, swims in the river and climbs out, without a jump" (
  id: GoatId,
  bank: land.Bank,
  reach: Reach,
) {
  stood = Structure { along: land.along(reach), courses: 62.0, number: id, lean: each(-45.0, 45.0) }
  for walked in List.filled_by(70, i => 7 * i) + [488, 489] {
    poses = after_collapse(id, bank, stood, walked)
    expect poses[1].feet.distance_to(poses[0].feet) < 0.001

    // The longest drop ends at about 30 a tick.
    for i in 1..poses.size { expect poses[i].feet.distance_to(poses[i - 1].feet) < 35.0 }
    expect poses[poses.size - 1].feet.distance_to(stood.ladder_foot(bank.other())) < 12.0

    // Within a second it's down, and then it's wet whenever it's well out in the river.
    for pose in poses[min(60, poses.size)..] {
      expect pose.feet.y.is_near(layout.y_at(pose.along), 0.001) and pose.feet.y < layout.height
      is_ashore = [-12.0, 12.0].any(x => layout.spot_at(pose.feet + Point(x, 0.0)) is not none)
      expect is_ashore or pose.sunk >= 26.0
      expect pose.sunk == 0.0
        or [-6.0, 6.0].any(x => layout.spot_at(pose.feet + Point(x, 0.0)) is none)
    }

    if walked < 465 {
      expect poses.any(pose => pose.sunk >= 26.0 and 0.0 < pose.splash < 1.0)
    }
  }
}

test "the last goat in the longest queue has room, and isn't held at the verge" (
  bank: land.Bank,
  luck: u8,
) {
  var river = River()
  river.topple(1, luck)
  sum = Sum { ..plain_sum, temperament: :dainty, hunger: 30, price: 8, spare_stones: 272 }

  var goat = Goat(gruff, bank, Spot { out: 200.0, along: 500.0 }, sum)
  for _ in 0..1000 { errands.act(edit goat, edit river, sum, sum.time) }
  expect goat.task == :approaching(:bridge)
  expect 40.0 < pose_of(goat, none, bridge, none, sum.time).feet.x < 1360.0
}
