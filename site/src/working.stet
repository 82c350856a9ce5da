// A goat's working, put into words.
import ./rules/calendar { Time }
import ./rules/goat { Goat }
import ./rules/river { River }
import ./rules/sum { Decision, Sum, Way }

pub data Line { key label: Text, figures: Text }

pub fn wish_lines(sum: Sum) -> List<Line> {
  appetite = sum.temperament.appetite
  [
    Line { label: "Hunger", figures: "{sum.hunger} × {appetite} = {sum.hunger * appetite}" },
    if sum.greener < 0 {
      Line { label: "Less clover over there", figures: "− {-sum.greener}" }
    } else {
      Line { label: "More clover over there", figures: "+ {sum.greener}" }
    },
    Line { label: "Wish to cross", figures: "= {signed(sum.wish())}" },
  ]
}

pub fn cost_lines(sum: Sum) -> List<Line> {
  [Line { label: "Price", figures: price(sum) }, Line { label: "Depth", figures: depth(sum) }]
}

// As much of the working as fits in a thought bubble.
pub fn thought_lines(sum: Sum) -> List<Line> {
  [
    Line { label: "hunger", figures: "{sum.hunger}" },
    Line { label: "price", figures: "{sum.price}" },
    Line { label: "depth", figures: if sum.water == :flood { "flood" } else { "{sum.depth}" } },
  ]
}

fn signed(number: Int) -> Text {
  if number < 0 { "−{-number}" } else { "{number}" }
}

fn price(sum: Sum) -> Text {
  stones = sum.price.with_noun("stone", "stones")
  if sum.cost(:bridge) is some(cost) { return "{stones} × {sum.temperament.thrift} = {cost}" }
  if sum.water == :flood or sum.is_shut {
    "{stones}, but it's shut"
  } else {
    "{stones}, but {sum.spare_stones} to be had"
  }
}

fn depth(sum: Sum) -> Text {
  hooves = "{sum.depth} hooves"
  if sum.cost(:ford) is some(cost) { return "{hooves} × {sum.temperament.dread} = {cost}" }
  match sum.water {
    :open => "{hooves}, over my head"
    :frozen => "{hooves}, but frozen = 0"
    :flood => "in flood"
  }
}

pub table verdict(decision: Decision) -> Str {
  :stay           => "stay here"
  :cross(:bridge) => "pay the toll"
  :cross(:ford)   => "wade"
  :cross(:ice)    => "stroll over"
}

// The last line of a thought bubble.
pub fn thought_verdict(goat: Goat) -> Str {
  // It's in the past just when the goat is no longer on the bank where it did its sum.
  spec has_landed = goat.bank != goat.summed_on
  claim result == match goat.sum.decision() {
    :stay => "stay here"
    :cross(:bridge) => if has_landed { "paid the toll" } else { "pay the toll" }
    :cross(:ford) => if has_landed { "waded" } else { "wade" }
    :cross(:ice) => if has_landed { "strolled over" } else { "stroll over" }
  }

  match goat.task {
    :feasting(:bridge | :swim) => "paid the toll"
    :feasting(:ford) => "waded"
    :feasting(:ice) => "strolled over"
    else => verdict(goat.sum.decision())
  }
}

pub fn date(sum: Sum) -> Text { "Worked out in {sum.time.label().lower_ascii()}." }

// The comparison that settles it.
pub fn reason(sum: Sum) -> Text {
  cheapest = Way.all.filter_map(way => sum.cost(way)).min() else return "There's no way over, so"
  relation = if sum.wish() > cheapest { "beats" } else { "doesn't beat" }
  "{signed(sum.wish())} {relation} {cheapest}, so"
}

pub fn doing(goat: Goat, river: River, time: Time) -> Text {
  held = river.stones.mouths[goat.id].size
  match goat.task {
    :grazing => if time.is_night() {
      "Asleep on the {goat.bank.name} bank."
    } else {
      "Grazing on the {goat.bank.name} bank."
    }
    :fetching => "Fetching stones from the ford: {held} of {goat.sum.price}."
    :approaching(:bridge) => "Carrying {held.with_noun("stone", "stones")} to the bridge."
    :approaching(:ford) => "Heading for the ford."
    :approaching(:ice) => "Heading for the ice."
    :crossing(:bridge, _) => "Paid {goat.sum.price}, and isn't looking down."
    :crossing(:swim, _) => "Paid {goat.sum.price}, and is swimming for it."
    :crossing(:ford, _) => "Wading, with dignity."
    :crossing(:ice, _) => "Strolling over for nothing."
    :feasting(:bridge) => "Paid {goat.sum.price}, and reached the {goat.bank.name} bank."
    :feasting(:swim) => "Paid {goat.sum.price}, and swam to the {goat.bank.name} bank."
    :feasting(:ford) => "Waded to the {goat.bank.name} bank."
    :feasting(:ice) => "Strolled to the {goat.bank.name} bank."
  }
}
