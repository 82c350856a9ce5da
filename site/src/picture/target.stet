// What a touch at a point of the slate would land on.
import ../rules/land { Bank, Spot }
import ../rules/stones { GoatId, Stone }
import ./layout { height, width }
import ./point { Point }
import ./stage { Stage }

pub type Medium = cloud | clover
pub type Target = goat(GoatId) | stone(Stone) | blank(Medium)

const foot_of_sky = 465.0

pub fn target_at(stage: Stage, point: Point) -> Target? {
  if stage.goat_at(point) is some(goat) { return :goat(goat) }
  if stage.goat_near(point, 32.0) is some(goat) { return :goat(goat) }
  if stage.stone_near(point, 12.0) is some(stone) { return :stone(stone) }

  // Goats move, so a near miss counts too.
  if stage.goat_near(point, 60.0) is some(goat) { return :goat(goat) }
  :blank(try medium_at(point))
}

// What can be drawn at a point. Nothing can in the river, or off the slate.
pub fn medium_at(point: Point) -> Medium? {
  if not (0.0 <= point.x <= width and 0.0 <= point.y <= height) { return none }
  if point.y < foot_of_sky { return :cloud }
  if plot_near(point) is none { none } else { :clover }
}

// Clover is nudged in from the water and from the slate's edges, so that goats have room round it.
pub fn plot_near(point: Point) -> (Bank, Spot)? {
  // The hills above the horizon belong to the bank below them.
  (bank, _) = try layout.spot_at(Point(point.x, max(point.y, layout.horizon)))
  inside = Point(point.x.clamp(120.0, width - 120.0), point.y.clamp(540.0, height - 40.0))
  along = layout.along_at(inside.y)
  out = (inside.x - layout.edge(bank, along).x) * layout.side(bank) / layout.scale_at(along)
  (bank, Spot { out: out.clamp(70.0, furthest_out(bank, along)), along })
}

// A walk bends with the river, which bulges toward the slate's east edge. This limit bends the same
// way, so that a walk between two plots seldom meets the verge.
fn furthest_out(bank: Bank, along: F64) -> F64 {
  if bank == :east { 870.0 - 0.8 * along } else { width }
}
