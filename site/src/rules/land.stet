// Where things are on the two banks.
import ./river { Reach }

pub type Bank = west | east

pub fn Bank.other(self) -> Bank {
  if self == :west { :east } else { :west }
}

// A place on a bank. `out` is its distance from the water's edge, so that no walk from one spot to
// another can stray into the river. `along` runs downstream from 0 to `river_length`.
pub data Spot { out: F64, along: F64 }
pub Spot is vector

pub const river_length = 1000.0

// How far from the water the bridge's ladders stand.
pub const ladder_foot = 80.0

pub fn Spot.distance_to(self, other: Spot) -> F64 { (other.out - @out).hypot(other.along - @along) }

pub fn Spot.toward(self, goal: Spot, stride: F64) -> Spot {
  distance = @distance_to(goal)
  if distance <= stride { goal } else { self + (goal - self) * (stride / distance) }
}

pub fn along(reach: Reach) -> F64 { 190.0 + 165.0 * F64(reach) }
