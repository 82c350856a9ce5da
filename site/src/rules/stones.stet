// The valley's stones. Each has a number, and is moved from place to place but never made or lost.

pub const stone_count = 300
pub const goat_count = 8

pub type Stone = Int where 1 <= it <= stone_count
pub type GoatId = Int where 0 <= it < goat_count
pub type Place = river | mouth(GoatId) | pier

// Each list is a pile, with its top stone last. The stones on the river bed are the ford.
pub type Stones {
  pub readonly bed: List<Stone>,
  pub readonly mouths: List<List<Stone>>,
  pub readonly piers: List<Stone>,
}
  claim @mouths.size == goat_count
  // The stones never change in number.
  claim @bed.size + @mouths.sum(mouth => mouth.size) + @piers.size == stone_count
  // Each one is in exactly one place.
  claim every stone: Stone {
    copies(@bed, stone) + @mouths.sum(mouth => copies(mouth, stone)) + copies(@piers, stone) == 1
  }

spec fn copies(pile: [Stone], stone: Stone) -> Int { pile.count(other => other == stone) }

pub fn Stones.new() -> Stones {
  claim result.piers.is_empty() and every mouth in result.mouths { mouth.is_empty() }

  var bed = List<Stone>()
  while bed.size < stone_count {
    invariant every stone: Stone {
      copies(bed, stone) == if stone <= bed.size { 1 } else { 0 }
    }

    bed.push(bed.size + 1)
  }

  Stones { bed, mouths: List.filled(goat_count, List<Stone>()), piers: [] }
}

pub fn Stones.in_mouths(self) -> Int { @mouths.sum(mouth => mouth.size) }

pub fn Stones.find(self, stone: Stone) -> Place {
  claim match result {
    :river => @bed.has(stone)
    :mouth(goat) => @mouths[goat].has(stone)
    :pier => @piers.has(stone)
  }

  if @mouths.find_where(mouth => mouth.has(stone)) is some(goat) { return :mouth(goat) }
  if @piers.has(stone) { :pier } else { :river }
}

// A goat takes the top stone from the ford, if there is one.
pub fn Stones.pick_up(edit self, goat: GoatId) {
  stone = @bed.pop() else return
  @mouths[goat].push(stone)
}

pub fn Stones.spit_out(edit self, goat: GoatId) {
  @bed.extend(@mouths[goat])
  @mouths[goat].clear()
}

pub fn Stones.wedge(edit self, goat: GoatId) {
  @piers.extend(@mouths[goat])
  @mouths[goat].clear()
}

pub fn Stones.topple(edit self) {
  @bed.extend(@piers)
  @piers.clear()
}

pub fn Stones.return_all(edit self) {
  claim @bed.size == stone_count and @piers.is_empty()
  claim every mouth in @mouths { mouth.is_empty() }

  for goat in 0..goat_count { @spit_out(goat) }
  @topple()
}
