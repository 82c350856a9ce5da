// Known valleys, in which a visitor nudges a goat to think again.
import ../working
import ./goat { Goat, Passage }
import ./land { Spot }
import ./stones { GoatId }
import ./sum { Way }
import ./valley { Valley }

const gruff = 0
const farthing = 3
const wobble = 4
const euclid = 6

// A valley as it is some ticks after its page opens.
fn opened(seed: Int, ticks: Int = 0) -> Valley {
  var valley = Valley(seed)
  while valley.time.tick < 14_640 + ticks { valley.step() }
  valley
}

// Runs until some goat fits a description, and returns the first that does.
fn run_until(edit valley: Valley, fits: fn(Goat) -> Bool) -> GoatId {
  loop {
    if valley.goats.first_where(fits) is some(goat) { return goat.id }
    valley.step()
  }
}

fn sketch_three_in_the_east(edit valley: Valley) {
  for i in 1..=3 {
    valley.sketch_clover(:east, Spot { out: 150.0, along: 250.0 * F64(i) })
  }
}

fn figures(goat: Goat) -> Text {
  (working.wish_lines(goat.sum) + working.cost_lines(goat.sum)).map(it => it.figures).join("|")
}

fn decision(goat: Goat) -> Text {
  "{working.reason(goat.sum)} {working.verdict(goat.sum.decision())}"
}

fn doing(valley: Valley, id: GoatId) -> Text {
  working.doing(valley.goats[id], valley.river, valley.time)
}

const farthings_figures = "11 × 1 = 11|+ 24|= 35|15 stones × 3 = 45|9 hooves × 2 = 18"

test "five nudges get Farthing one sum, on the next tick, and he acts on it" {
  var valley = opened(11)
  stale = copy valley.goats[farthing].sum
  expect (stale.hunger, stale.price, stale.depth) == (9, 14, 10) and stale.decision() == :stay
  sketch_three_in_the_east(edit valley)
  for _ in 0..5 { valley.nudge(farthing) }
  expect valley.goats[farthing].is_nudged and valley.goats[farthing].sum == stale

  valley.step()
  expect figures(valley.goats[farthing]) == farthings_figures
  expect decision(valley.goats[farthing]) == "35 beats 18, so wade"
  expect doing(valley, farthing) == "Heading for the ford." and not valley.goats[farthing].is_nudged
  for _ in 0..5 { valley.step() }
  expect valley.goats[farthing].sum.time.tick == 14_641
}

test "Wobble thinks without finishing a mouthful" {
  var valley = opened(11)
  expect valley.goats[wobble].chewing > 1
  expect working.thought_verdict(valley.goats[wobble]) == "paid the toll"
  valley.nudge(wobble)
  valley.step()
  goat = valley.goats[wobble]
  expect figures(goat).starts_with("14 × 1 = 14|− 6|")
  expect decision(goat) == "8 doesn't beat 15, so stay here"
  expect working.date(goat.sum) == "Worked out in year 2, summer, day 2 of 3."
  expect working.thought_verdict(goat) == "stay here"
}

test "two goats think on the same tick" {
  var valley = opened(11)
  sketch_three_in_the_east(edit valley)
  valley.nudge(farthing)
  valley.nudge(wobble)
  valley.step()
  expect figures(valley.goats[farthing]) == farthings_figures
  expect decision(valley.goats[wobble]) == "−10 doesn't beat 15, so stay here"
}

test "Euclid wakes, fetches his stones in the dark, and pays the next toll" {
  var valley = opened(11, ticks: 3150)
  expect valley.goats[euclid].sum.time.season() == :summer
  valley.nudge(euclid)
  valley.step()
  goat = copy valley.goats[euclid]
  expect goat.sum.hunger == 30 and figures(goat).ends_with("|22 hooves, over my head")
  expect decision(goat) == "30 beats 24, so pay the toll"
  expect working.date(goat.sum) == "Worked out in year 2, autumn, night 1 of 2."

  valley.step()
  expect valley.time.is_night() and valley.goats[euclid].spot != goat.spot
  expect doing(valley, euclid) == "Fetching stones from the ford: 0 of 24."
  while valley.river.toll == 24 { valley.step() }
  expect doing(valley, euclid).starts_with("Paid 24") and valley.goats[euclid].ticks_at_task == 0
}

test "Gruff wakes, decides to stay, and sleeps until dawn" {
  var valley = opened(11, ticks: 3150)
  valley.nudge(gruff)
  valley.step()
  woken = copy valley.goats[gruff]
  expect decision(woken) == "11 doesn't beat 24, so stay here"
  expect working.date(woken.sum) == "Worked out in year 2, autumn, night 1 of 2."
  while valley.time.is_night() {
    expect doing(valley, gruff) == "Asleep on the west bank."
    expect valley.goats[gruff].sum == woken.sum and valley.goats[gruff].spot == woken.spot
    valley.step()
  }
}

test "a goat that's nudged just after a collapse finds the bridge shut" {
  var valley = opened(5, ticks: 3150)
  expect valley.goats[gruff].bank == :east
  valley.nudge(gruff)
  valley.step()
  expect figures(valley.goats[gruff]).ends_with("|1 stone, but it's shut|6 hooves × 2 = 12")
  expect decision(valley.goats[gruff]) == "44 beats 12, so wade"
}

test "a goat on its way to the ford or the ice thinks at once, and may turn back" {
  way = each(Way.ford, Way.ice)
  var valley = opened(11)
  id = run_until(edit valley, goat => goat.task == :approaching(way))
  for _ in 0..20 {
    valley.sketch_clover(valley.goats[id].bank, Spot { out: 200.0, along: 500.0 })
  }

  valley.nudge(id)
  valley.step()
  expect valley.goats[id].sum.time == valley.time and valley.goats[id].task == :grazing
}

test "a goat in midstream lands when it would have, and thinks on the next tick" {
  passage = each(Passage.bridge, Passage.swim, Passage.ford, Passage.ice)
  var valley = opened(11)
  id = run_until(edit valley, it => it.task is :crossing(taken, _) and taken == passage)
  var alone = copy valley
  valley.nudge(id)
  while alone.goats[id].task is :crossing(_, _) {
    alone.step()
    valley.step()
    expect valley.goats[id].is_nudged and valley.goats[id].task == alone.goats[id].task
    expect valley.goats[id].sum == alone.goats[id].sum
  }

  valley.step()
  expect valley.goats[id].sum.time == valley.time and not valley.goats[id].is_nudged
  expect valley.goats[id].bank == alone.goats[id].bank
}
