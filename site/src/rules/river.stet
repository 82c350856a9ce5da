// The river, with its ford, its bridge and the toll.
import ./calendar { Time }
import ./stones { GoatId, Stones, stone_count }

// A reach is a stretch of the river where a bridge or a ford can be. The first is furthest
// upstream.
pub const reach_count = 5
pub type Reach = Int where 0 <= it < reach_count

// The ford is this many hooves deep when it has every stone, and deepens as they're taken.
const shallowest = 3
const stones_per_hoof = 14

// The ticks that the trolls take to rebuild after a collapse.
pub const shut_length = 6 * calendar.ticks_per_second

// 1 + 2 + … + 24 is all of the stones.
pub type Tolls = Int where 0 <= it <= 24

pub type Cause = strain | flood

// What's remembered of a bridge that fell. Bridges are numbered from 1, in the order they're built.
pub data Ghost {
  key number: Int,
  year: Int,
  reach: Reach,
  crossings: Tolls,
  stones: Int,
  fell_to: Cause,
}

pub type River {
  pub readonly stones: Stones,
  pub readonly toll: Int,
  pub readonly bridge: Reach,
  pub readonly ford: Reach,
  pub readonly ghosts: List<Ghost>,
  // When a bridge last fell to strain.
  pub readonly collapsed_at: Time?,
}
  claim @toll >= 1
  // The piers hold every toll paid since the bridge last fell, 1 + 2 + 3 + …, and nothing else.
  claim 2 * @stones.piers.size == @toll * (@toll - 1)
  claim are_apart(@bridge, @ford)
  // Only a payment or a fall changes the toll, and only the flood moves the bridge or the ford.
  claim every method except [take_toll, topple, collapse] { @toll == old @toll }
  claim every method except [topple, collapse] { still_stands(old self, self) }
  claim every method except [topple] { @bridge == old @bridge and @ford == old @ford }

pub spec fn still_stands(before: River, after: River) -> Bool {
  after.bridge == before.bridge
    and after.ford == before.ford
    and after.ghosts == before.ghosts
    and after.collapsed_at == before.collapsed_at
}

// Trolls won't build within sight of the competition.
fn are_apart(bridge: Reach, ford: Reach) -> Bool { (bridge - ford).abs() >= 2 }

pub fn River.new() -> River {
  River { stones: Stones(), toll: 1, bridge: 3, ford: 1, ghosts: [], collapsed_at: none }
}

// The ford's depth in hooves, before any rain.
pub fn River.dry_depth(self) -> Int {
  shallowest + (stone_count - @stones.bed.size) / stones_per_hoof
}

pub fn River.is_shut(self, time: Time) -> Bool {
  claim result == (@collapsed_at is some(fell) and time.tick < fell.tick + 360)

  @collapsed_at is some(then) and time.tick - then.tick < shut_length
}

pub fn River.give_stone(edit self, goat: GoatId) { @stones.pick_up(goat) }
pub fn River.take_back(edit self, goat: GoatId) { @stones.spit_out(goat) }

// The trolls give no credit and no change. Returns whether they took the goat's mouthful.
pub fn River.take_toll(edit self, goat: GoatId) -> Bool {
  claim result == (old @stones.mouths[goat].size == old @toll)
  claim if result { @toll == old @toll + 1 } else { identical(self, old self) }
  claim if result {
    @stones.piers == old @stones.piers + old @stones.mouths[goat]
  }

  if @stones.mouths[goat].size != @toll { return false }
  @stones.wedge(goat)
  @toll += 1
  true
}

pub spec fn ghost_of(river: River, year: Int, fell_to: Cause) -> Ghost {
  Ghost {
    number: river.ghosts.size + 1,
    year,
    reach: river.bridge,
    crossings: river.toll - 1,
    stones: river.stones.piers.size,
    fell_to,
  }
}

fn River.likeness(self, year: Int, fell_to: Cause) -> Ghost {
  (crossings, stones) = (@toll - 1, @stones.piers.size)
  Ghost { number: @ghosts.size + 1, year, reach: @bridge, crossings, stones, fell_to }
}

// Every stone goes back to the ford, and the trolls start again on the same spot.
pub fn River.collapse(edit self, time: Time) {
  claim @toll == 1 and @stones.bed.size == stone_count and @collapsed_at == time
  claim @ghosts == old @ghosts + [ghost_of(old self, time.year(), :strain)]

  @ghosts.push(@likeness(time.year(), :strain))
  @stones.return_all()
  (@toll, @collapsed_at) = (1, time)
}

// The flood sweeps the piers into a new ford, and the trolls start again somewhere else. `luck`
// chooses among the places that will do.
pub fn River.topple(edit self, year: Int, luck: Size) {
  claim @toll == 1 and @stones.piers.is_empty()
  claim @stones.bed == old @stones.bed + old @stones.piers
  claim @ford != old @ford and @bridge != old @bridge and @ford != old @bridge

  // It leaves a true likeness, and the earlier ghosts stay as they were.
  claim @ghosts == old @ghosts + [ghost_of(old self, year, :flood)]

  // Wherever the bridge and the ford were, there's somewhere new to put them.
  claim never panics

  @ghosts.push(@likeness(year, :flood))
  choices =
    layouts.filter(((bridge, ford)) => bridge != @bridge and ford != @ford and ford != @bridge)
  (@bridge, @ford) = choices[luck % choices.size]
  @stones.topple()
  @toll = 1
}

// Every way to place a bridge and a ford apart.
const layouts: List<(Reach, Reach)> = [
  (0, 2), (0, 3), (0, 4), (1, 3), (1, 4), (2, 0), (2, 4), (3, 0), (3, 1), (4, 0), (4, 1), (4, 2),
]
