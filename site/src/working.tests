import ./rules/fixtures { plain_sum }
import ./rules/valley { Valley }

const peckish = Sum {
  ..plain_sum,
  temperament: :greedy,
  hunger: 9,
  greener: -4,
  price: 7,
  spare_stones: 100,
  depth: 5,
}

fn read_out(shown: Sum) -> List<Text> {
  (wish_lines(shown) + cost_lines(shown)).map(line => "{line.label} {line.figures}")
    + ["{reason(shown)} {verdict(shown.decision())}"]
}

test "the working shows each figure, its weight and the decision" {
  expect read_out(peckish) == [
    "Hunger 9 × 2 = 18", "Less clover over there − 4", "Wish to cross = 14",
    "Price 7 stones × 1 = 7", "Depth 5 hooves × 3 = 15", "14 beats 7, so pay the toll",
  ]
  expect read_out(Sum { ..peckish, temperament: :stingy, greener: 1 }) == [
    "Hunger 9 × 1 = 9", "More clover over there + 1", "Wish to cross = 10",
    "Price 7 stones × 3 = 21", "Depth 5 hooves × 2 = 10", "10 doesn't beat 10, so stay here",
  ]
}

test "the working says why a way is closed" {
  expect read_out(Sum { ..peckish, spare_stones: 6, depth: 15 })[3..] == [
    "Price 7 stones, but 6 to be had",
    "Depth 15 hooves, over my head",
    "There's no way over, so stay here",
  ]
  expect read_out(Sum { ..peckish, water: :flood })[3..5]
    == ["Price 7 stones, but it's shut", "Depth in flood"]
  expect read_out(Sum { ..peckish, price: 1, is_shut: true })[3] == "Price 1 stone, but it's shut"
  expect read_out(Sum { ..peckish, water: :frozen })[4..]
    == ["Depth 5 hooves, but frozen = 0", "14 beats 0, so stroll over"]
}

test "a thought bubble says nothing that the full working doesn't" (shown: Sum) {
  expect thought_lines(shown).map(line => line.label) == ["hunger", "price", "depth"]
  for thought in thought_lines(shown) {
    expect (wish_lines(shown) + cost_lines(shown)).any(line => {
      line.label.lower_ascii() == thought.label
        and line.figures.replace(",", "").split(' ').list().has(thought.figures)
    })
  }
}

test "the working is dated with the day or the night of its sum" {
  expect date(peckish) == "Worked out in year 1, summer, day 1 of 3."
  expect date(Sum { ..peckish, time: Time { tick: 11_600 } })
    == "Worked out in year 2, spring, night 1 of 2."
}

test "a bubble speaks in the past from the tick when its goat lands until its next sum" {
  var valley = Valley(each(1, 11)), said = Set<Text>()
  var has_landed = List.filled(8, false)
  for _ in 0..12_000 {
    banks = valley.goats.map(it => it.bank)
    valley.step()
    for id, it in valley.goats {
      if it.bank != banks[id] { has_landed[id] = true }
      if it.sum.time == valley.time { has_landed[id] = false }
      expect (thought_verdict(it) is "paid the toll" | "waded" | "strolled over") == has_landed[id]
      said.add(thought_verdict(it))
    }
  }

  expect said.size == 7
}
