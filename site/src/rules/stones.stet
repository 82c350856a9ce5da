// The valley's stones. Each has a number, and is moved from place to place but never made or lost.

pub const stone_count = 300
pub const goat_count = 8

pub type Stone = Int where 1 <= it <= stone_count, "The stones are numbered from 1 to 300."
pub type GoatId = Int where 0 <= it < goat_count
pub type Place = river | mouth(GoatId) | pier

// Each list is a pile, with its top stone last. The stones in the river are the ford.
pub type Stones {
  pub readonly river: List<Stone>,
  pub readonly mouths: List<List<Stone>>,
  pub readonly piers: List<Stone>,
}
  claim @mouths.size == goat_count
  // The stones never change in number.
  claim @river.size + @mouths.sum(mouth => mouth.size) + @piers.size == stone_count
  // Each one is in exactly one place.
  claim every stone: Stone {
    copies(@river, stone) + @mouths.sum(mouth => copies(mouth, stone)) + copies(@piers, stone) == 1
  }

spec fn copies(pile: [Stone], stone: Stone) -> Int { pile.count(other => other == stone) }

pub fn Stones.new() -> Stones {
  claim result.piers.is_empty() and every mouth in result.mouths { mouth.is_empty() }

  var river = List<Stone>()
  while river.size < stone_count {
    invariant river.size <= stone_count
    invariant every stone: Stone {
      copies(river, stone) == if stone <= river.size { 1 } else { 0 }
    }

    river.push(river.size + 1)
  }

  Stones { river, mouths: List.filled(goat_count, List<Stone>()), piers: [] }
}

pub fn Stones.in_mouths(self) -> Int { @mouths.sum(mouth => mouth.size) }

pub fn Stones.find(self, stone: Stone) -> Place {
  claim match result {
    :river => @river.has(stone)
    :mouth(goat) => @mouths[goat].has(stone)
    :pier => @piers.has(stone)
  }

  if @mouths.find_where(mouth => mouth.has(stone)) is some(goat) { return :mouth(goat) }
  if @piers.has(stone) { :pier } else { :river }
}

// A goat takes the top stone from the ford, if there is one.
pub fn Stones.pick_up(edit self, goat: GoatId) {
  stone = @river.pop() else return
  @mouths[goat].push(stone)
}

pub fn Stones.spit_out(edit self, goat: GoatId) {
  @river.extend(@mouths[goat])
  @mouths[goat].clear()
}

pub fn Stones.wedge(edit self, goat: GoatId) {
  @piers.extend(@mouths[goat])
  @mouths[goat].clear()
}

pub fn Stones.topple(edit self) {
  @river.extend(@piers)
  @piers.clear()
}
