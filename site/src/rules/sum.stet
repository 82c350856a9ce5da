// A goat's sum: is the far bank worth what it costs to get there?
import ./calendar { Time, Water }
import ./meadow { most_tufts }

// Water is measured in hooves. Any deeper than this, and it closes over a goat's head.
pub const deepest_wade = 14

// A temperament says how much a goat minds each pang of hunger, each stone and each hoof of water.
pub table Temperament | appetite: Int | thrift: Int | dread: Int {
  sensible            | 1             | 1           | 2
  greedy              | 2             | 1           | 3
  dainty              | 1             | 1           | 5
  stingy              | 1             | 3           | 2
  nervous             | 1             | 1           | 3
  amphibious          | 1             | 2           | 1
}

pub type Way = bridge | ford | ice
pub type Decision = stay | cross(Way)

// As many tufts as any list of patches could hold, which is too few to overflow a wish.
const greatest_lead = most_tufts * (1 << 56)
pub type Lead = Int where -greatest_lead <= it <= greatest_lead

pub data Sum {
  // When it was worked out.
  time: Time,
  temperament: Temperament,
  hunger: Size,
  // How much more clover the far bank has than this one, which is negative if it has less.
  greener: Lead,
  // The toll that the goat will meet, once those ahead of it have paid.
  price: Size,
  // The stones in the ford that the goats ahead of it don't need.
  spare_stones: Int,
  depth: Size,
  water: Water,
  // Whether the trolls are rebuilding after a collapse.
  is_shut: Bool,
}

pub fn Sum.wish(self) -> Int { @hunger * @temperament.appetite + @greener }

// What a way over would cost the goat, or none if it can't go that way.
pub fn Sum.cost(self, way: Way) -> Int? {
  match way {
    :bridge if @water != :flood and not @is_shut and @price <= @spare_stones =>
      @price * @temperament.thrift
    :ford if @water == :open and @depth <= deepest_wade => @depth * @temperament.dread
    :ice if @water == :frozen => 0
    else => none
  }
}

// A goat takes the cheapest way over if its wish is greater than that cost, and otherwise it stays.
pub fn Sum.decision(self) -> Decision {
  claim match result {
    :stay => every way: Way {
      if @cost(way) is some(cost) { cost >= @wish() }
    }
    :cross(chosen) => @cost(chosen) is some(least) and least < @wish() and every way: Way {
      if @cost(way) is some(cost) { least <= cost }
    }
  }

  // No goat drowns, walks on water, pays for what the ice gives free, runs up a debt, or makes for
  // a bridge that's shut.
  claim if @water == :flood { result == :stay }
  claim if result == :cross(:ford) { @water == :open and @depth <= deepest_wade }
  claim if result == :cross(:ice) { @water == :frozen }
  claim if @water == :frozen and @price > 0 { result != :cross(:bridge) }
  claim if result == :cross(:bridge) { @price <= @spare_stones and not @is_shut }

  // These spell the weights out, so that a slip in `wish` or `cost` can't agree with them.
  spec wish = @hunger * @temperament.appetite + @greener
  spec paying = @price * @temperament.thrift
  spec wading = @depth * @temperament.dread
  spec would_pay = @water == :open and not @is_shut and @price <= @spare_stones and paying < wish
  spec would_wade = @water == :open and @depth <= 14 and wading < wish
  claim (result == :cross(:ford)) == (would_wade and not (would_pay and paying < wading))
  claim if @water == :open { (result == :stay) == not (would_pay or would_wade) }
  claim if @water == :frozen and @price > 0 { (result == :cross(:ice)) == (wish > 0) }

  claim never panics

  var best = Decision.stay, to_beat = @wish()

  // The bridge comes last, so that it loses a tie.
  for way in [Way.ice, Way.ford, Way.bridge] {
    if @cost(way) is some(cost) and cost < to_beat { (best, to_beat) = (:cross(way), cost) }
  }

  best
}
