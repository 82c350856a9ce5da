// How the valley lies on the slate. The river winds toward us from the horizon.
import ../rules/land { Bank, Spot, river_length }
import ./point { Point }

pub const width = 1400.0
pub const height = 900.0
pub const horizon = 500.0

pub fn y_at(along: F64) -> F64 { horizon + (height - horizon) * along / river_length }
pub fn along_at(y: F64) -> F64 { (y - horizon) / (height - horizon) * river_length }

// Nearer things are drawn larger.
pub fn scale_at(along: F64) -> F64 { 0.74 + 0.0004 * along }

pub fn midstream(along: F64) -> Point {
  Point(500.0 + 0.42 * along - 48.0 * (along / 125.0 - 0.6).sin(), y_at(along))
}

pub fn half_width(along: F64) -> F64 { 12.0 + 4.6 * max(along, 0.0).sqrt() }

pub fn side(bank: Bank) -> F64 {
  if bank == :west { -1.0 } else { 1.0 }
}

// The ground that a goat can walk on ends this far from either side of the slate.
const verge = 40.0

// A walk bends with the river, so it can swing further out than either of its ends. Where that
// would take it past the verge, it runs along the verge.
pub fn point_of(bank: Bank, spot: Spot) -> Point {
  from_midstream = half_width(spot.along) + spot.out * scale_at(spot.along)
  x = midstream(spot.along).x + side(bank) * from_midstream
  Point(x.clamp(verge, width - verge), y_at(spot.along))
}

pub fn edge(bank: Bank, along: F64) -> Point { point_of(bank, Spot { out: 0.0, along }) }

// The spot that's drawn at a point, or none for the sky or the river.
pub fn spot_at(point: Point) -> (Bank, Spot)? {
  along = along_at(point.y)
  offset = point.x - midstream(along).x
  out = (offset.abs() - half_width(along)) / scale_at(along)
  if along < 0.0 or out < 0.0 { return none }
  (if offset < 0.0 { Bank.west } else { Bank.east }, Spot { out, along })
}
