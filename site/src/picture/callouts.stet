// The marks that pick out whatever the visitor is watching.
import ../rules/goat { Goat }
import ../rules/stones { Stone }
import ../working
import ./area { Area, find_room }
import ./chalk { Chalk }
import ./goats { coats }
import ./layout
import ./lettering
import ./margins
import ./point { Point }
import ./pose { Pose }
import ./trolls

const bubble = "M-84 -58Q-88 -84 -52 -78Q-26 -94 4 -80Q34 -94 56 -78Q92 -82 87 -50Q102 -26 89 -2Q102 26 88 48Q94 82 54 76Q26 90 0 77Q-30 90 -54 76Q-92 82 -87 48Q-102 24 -89 -4Q-102 -34 -84 -58Z"

const bubble_reach = Point(100.0, 90.0)

// A thought bubble floats above a goat, and moves aside for one that's high on the bridge. It
// swings round the goat to keep out of the trolls' corners, even by day, so that it needn't jump at
// dusk.
pub fn bubble_center(thinker: Point) -> Point {
  aside = 60.0 + max(260.0 - thinker.y, 0.0)
  usual =
    Point((thinker.x - aside).clamp(110.0, layout.width - 110.0), max(thinker.y - 160.0, 100.0))
  taken = margins.areas + trolls.areas + [Area.around(thinker, Point(35.0, 35.0))]
  room = find_room(Area.around(usual, bubble_reach), taken, thinker, nearest: 190)
  room?.center() else panic("the middle of the slate always has room for a bubble")
}

pub fn draw_thought(chalk: Chalk, goat: Goat, pose: Pose) {
  (color, thinker) = (coats[goat.id], pose.middle())
  center = bubble_center(thinker)
  chalk.ring(thinker, 46.0 * pose.scale, color, strength: 0.6)
  chalk.ring(thinker.toward(center, 0.38), 6.0, color)
  chalk.at(center, () => {
    chalk.solid(bubble, color, tint: 0.04, strength: 0.9)
    lettering.write_centered(chalk, goat.name(), Point(0.0, -48.0), color, size: 1.3)
    for row, line in working.thought_lines(goat.sum) {
      y = -20.0 + 24.0 * F64(row)
      lettering.write(chalk, line.label, Point(-60.0, y), :white, size: 1.1)
      lettering.write_centered(chalk, line.figures, Point(48.0, y), :white, size: 1.1)
    }

    lettering.write_centered(
      chalk,
      working.thought_verdict(goat),
      Point(0.0, 60.0),
      :yellow,
      size: 1.25,
    )
  })
}

// A tag reaches 146 to the right of its origin, and 48 above it.
fn tag_origin(stone: Point) -> Point {
  Point(min(stone.x, layout.width - 150.0), max(stone.y, 52.0))
}

pub fn draw_tag(chalk: Chalk, stone: Stone, at: Point) {
  chalk.at(at, () => {
    chalk.solid("M-9 0A9 6 0 1 0 9 0A9 6 0 1 0 -9 0", :pink, tint: 1.0)
    chalk.ring(Point(0.0, 0.0), 17.0, :pink)
  })

  chalk.line([at + Point(14.0, -10.0), tag_origin(at) + Point(42.0, -30.0)], :pink)
  chalk.at(tag_origin(at), () => {
    chalk.solid("M42 -30L52 -48H146V-14H52L42 -30", :pink, tint: 0.08)
    lettering.write_centered(chalk, "No. {stone}", Point(98.0, -22.0), :pink, size: 1.1)
  })
}
