// Upright rectangles of the slate, for keeping things out of each other's way.
import ./point { Point }

pub data Area { left: F64, top: F64, right: F64, bottom: F64 }

// `reach` is half its width and half its height.
pub fn Area.around(center: Point, reach: Point) -> Area {
  Area {
    left: center.x - reach.x,
    top: center.y - reach.y,
    right: center.x + reach.x,
    bottom: center.y + reach.y,
  }
}

pub fn Area.overlaps(self, other: Area) -> Bool {
  @left < other.right and other.left < @right and @top < other.bottom and other.top < @bottom
}
