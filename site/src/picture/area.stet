// Upright rectangles of the slate, for keeping things out of each other's way.
import ./layout
import ./point { Point }

pub data Area { left: F64, top: F64, right: F64, bottom: F64 }

// `reach` is half its width and half its height.
pub fn Area.around(center: Point, reach: Point) -> Area {
  Area {
    left: center.x - reach.x,
    top: center.y - reach.y,
    right: center.x + reach.x,
    bottom: center.y + reach.y,
  }
}

pub fn Area.overlaps(self, other: Area) -> Bool {
  @left < other.right and other.left < @right and @top < other.bottom and other.top < @bottom
}

pub fn Area.center(self) -> Point { Point(@left + @right, @top + @bottom) * 0.5 }

fn Area.moved_to(self, center: Point) -> Area {
  Area.around(center, Point(@right - @left, @bottom - @top) * 0.5)
}

pub fn Area.is_free(self, taken: [Area]) -> Bool {
  is_on_slate = @left >= 0.0 and @top >= 0.0 and @right <= layout.width and @bottom <= layout.height
  is_on_slate and not taken.any(other => @overlaps(other))
}

// No two points of the slate are further apart than this.
pub const anywhere = 1700

// Gives `usual` if that's free. Otherwise it tries ever wider circles round `anchor`, and takes the
// place that's most like `usual` on the first circle that has room.
pub fn room_by_circling(
  usual: Area,
  taken: [Area],
  anchor: Point,
  first_radius: Int = 0,
  last_radius: Int = anywhere,
) -> Area? {
  claim if result is some(found) { is_room(found, taken) }

  if usual.is_free(taken) { return usual }
  for radius in first_radius..=last_radius by 5 {
    circle = List.filled_by(360, degrees => {
      usual.moved_to(anchor + Point(F64(radius), 0.0).turned(F64(degrees).to_radians()))
    })

    free = circle.filter(place => place.is_free(taken))
    if free.min_by(place => place.center().distance_to(usual.center())) is some(best) {
      return best
    }
  }

  none
}

// Gives the free place that's nearest to `wanted`. Unlike `room_by_circling` it doesn't go by
// steps, so something that's pushed against what's taken slides smoothly along it.
pub fn room_by_sliding(wanted: Area, taken: [Area]) -> Area? {
  claim if result is some(found) { is_room(found, taken) }

  if wanted.is_free(taken) { return wanted }

  // Each way, that place is level with `wanted` or up against an edge. The gap allows for rounding.
  center = wanted.center()
  (wide, high) = (wanted.right - center.x + 0.01, wanted.bottom - center.y + 0.01)
  var xs: List<F64> = [center.x, wide, layout.width - wide]
  var ys: List<F64> = [center.y, high, layout.height - high]
  for other in taken {
    xs.extend([other.left - wide, other.right + wide])
    ys.extend([other.top - high, other.bottom + high])
  }

  places = xs.flat_map(x => ys.map(y => wanted.moved_to(Point(x, y))))
  places.filter(place => place.is_free(taken)).min_by(place => place.center().distance_to(center))
}

// It's on the slate, and has no point inside anything that's taken.
spec fn is_room(found: Area, taken: [Area]) -> Bool {
  0.0 <= found.left
    and found.right <= 1400.0
    and 0.0 <= found.top
    and found.bottom <= 900.0
    and every other in taken {
      every point: Point { not (is_inside(point, found) and is_inside(point, other)) }
    }
}

spec fn is_inside(point: Point, area: Area) -> Bool {
  area.left < point.x < area.right and area.top < point.y < area.bottom
}
