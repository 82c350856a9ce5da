// The clover on both banks.
import math { tau }
import random { Rng }
import ./land { Bank, Spot }
import ./stones { GoatId, goat_count }

pub const most_tufts = 6
pub const most_sketched = 36

// How close a goat has to be to a patch to eat from it.
const neck_length = 90.0

pub type Tufts = Int where 0 <= it <= most_tufts

// Wild clover grows back. Sketched clover is gone once it's eaten.
pub data Patch { bank: Bank, spot: Spot, tufts: Tufts, is_wild: Bool }

pub type Meadow { pub readonly patches: List<Patch> }
  // Nothing is left of an eaten sketch, to take up room or to lure a goat.
  claim every patch in @patches { patch.is_wild or patch.tufts > 0 }

// The east bank starts greener, which gives the goats a reason to set out.
pub fn Meadow.new(edit rng: Rng) -> Meadow {
  var patches = List<Patch>()
  for bank in Bank.all {
    for row in 0..5 {
      along = 110.0 + 180.0 * F64(row) + 60.0 * rng.float()

      // The river bears east as it comes, so the west bank widens and the east bank narrows.
      room = 20.0 + 0.42 * (if bank == :west { along } else { land.river_length - along })
      spot = Spot { out: 150.0 + room * rng.float(), along }
      patches.push(Patch { bank, spot, tufts: if bank == :east { 5 } else { 1 }, is_wild: true })
    }
  }

  Meadow { patches }
}

pub fn Meadow.clover(self, bank: Bank) -> Int {
  @patches.sum(patch => if patch.bank == bank { Int(patch.tufts) } else { 0 })
}

// Claims count for themselves, so that a slip in `clover` can't agree with them.
pub spec fn tufts_on(meadow: Meadow, bank: Bank) -> Int {
  meadow.patches.sum(patch => if patch.bank == bank { Int(patch.tufts) } else { 0 })
}

// How much more clover the other bank has.
pub fn Meadow.greener_than(self, bank: Bank) -> Int { @clover(bank.other()) - @clover(bank) }

// Adds a full patch. If there are too many, the oldest sketch is rubbed out.
pub fn Meadow.sketch(edit self, bank: Bank, spot: Spot) {
  // No clover is lost to a new sketch until the visitor can see the full number, and no wild patch
  // ever is.
  spec showing = (old @patches).count(patch => not patch.is_wild and patch.tufts > 0)
  claim if showing < most_sketched {
    every side: Bank {
      tufts_on(self, side) == tufts_on(old self, side) + most_tufts * Int(side == bank)
    }
  }

  claim @patches.count(patch => patch.is_wild) == (old @patches).count(patch => patch.is_wild)

  @patches.push(Patch { bank, spot, tufts: most_tufts, is_wild: false })
  if @patches.count(patch => not patch.is_wild) <= most_sketched { return }
  if @patches.find_where(patch => not patch.is_wild) is some(oldest) { _ = @patches.remove(oldest) }
}

// Grows one tuft on a bank, if any of its wild patches has room.
pub fn Meadow.sprout(edit self, bank: Bank, edit rng: Rng) {
  room = @patches.map(patch => {
    if patch.bank == bank and patch.is_wild { F64(most_tufts - patch.tufts) } else { 0.0 }
  })

  if rng.weighted(room) is some(chosen) { @patches[chosen].tufts += 1 }
}

// Takes one tuft from within reach of a spot. Returns whether there was one.
pub fn Meadow.bite(edit self, bank: Bank, spot: Spot) -> Bool {
  claim every side: Bank {
    tufts_on(self, side) == tufts_on(old self, side) - Int(result and side == bank)
  }

  found = @patches.find_where(patch => {
    patch.bank == bank and patch.tufts > 0 and patch.spot.distance_to(spot) <= neck_length
  })

  bitten = found else return false
  @patches[bitten].tufts -= 1
  if @patches[bitten].tufts == 0 and not @patches[bitten].is_wild { _ = @patches.remove(bitten) }
  true
}

// Picks a patch, and returns this goat's own seat beside it. Lush patches and near ones are
// likelier.
pub fn Meadow.pick_spot(self, goat: GoatId, bank: Bank, from: Spot, edit rng: Rng) -> Spot {
  appeal = @patches.map(patch => {
    lushness = if patch.bank == bank { F64(patch.tufts) + 0.05 } else { 0.0 }
    lushness / (100.0 + patch.spot.distance_to(from)).powi(2)
  })

  chosen = rng.weighted(appeal) else return from
  angle = tau * F64(goat) / F64(goat_count)
  @patches[chosen].spot + Spot { out: 55.0 * angle.cos(), along: 80.0 * angle.sin() }
}
