// What a touch at a point of the slate would land on.
import ../rules/land { Bank, Spot }
import ../rules/stones { GoatId, Stone }
import ./area { Area }
import ./layout { height, width }
import ./point { Point }
import ./stage { Stage }

pub type Medium = cloud | clover
pub type Target = goat(GoatId) | stone(Stone) | blank(Medium)

const foot_of_sky = 465.0

pub fn target_at(stage: Stage, point: Point) -> Target? {
  if stage.goat_at(point) is some(goat) { return :goat(goat) }
  if stage.goat_near(point, 32.0) is some(goat) { return :goat(goat) }
  if stage.stone_near(point, 12.0) is some(stone) { return :stone(stone) }

  // Goats move, so a near miss counts too.
  if stage.goat_near(point, 60.0) is some(goat) { return :goat(goat) }
  :blank(try medium_at(point))
}

// What can be drawn at a point. Nothing can in the river, or off the slate.
pub fn medium_at(point: Point) -> Medium? {
  if not (0.0 <= point.x <= width and 0.0 <= point.y <= height) { return none }
  if point.y < foot_of_sky { return :cloud }
  if plot_near(point) is none { none } else { :clover }
}

// Clover lands inside `plots` and `least_out` or more from the water, so that goats can get round.
const plots = Area { left: 120.0, top: 540.0, right: width - 120.0, bottom: height - 40.0 }
const least_out = 70.0

// The river bulges toward the slate's east edge, and a walk bends with it. So clover on that bank
// is at most `most_out_east` from the water at the horizon, less `narrowing` for each unit
// downstream. That keeps a walk between two sketches on the slate. layout.stet's verge does
// another job: it moves no clover, and holds in a goat that's drawn, wherever its walk began.
const most_out_east = 870.0
const narrowing = 0.8

pub fn plot_near(point: Point) -> (Bank, Spot)? {
  // The hills above the horizon belong to the bank below them.
  (bank, _) = try layout.spot_at(Point(point.x, max(point.y, layout.horizon)))
  inside = Point(point.x.clamp(plots.left, plots.right), point.y.clamp(plots.top, plots.bottom))
  along = layout.along_at(inside.y)
  var out = (inside.x - layout.edge(bank, along).x) * layout.side(bank) / layout.scale_at(along)
  if bank == :east { out = min(out, most_out_east - narrowing * along) }
  (bank, Spot { out: max(out, least_out), along })
}
