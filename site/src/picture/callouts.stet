// The marks that pick out whatever the visitor is watching.
import ../rules/goat { Goat }
import ../rules/stones { Stone }
import ../working
import ./bubble
import ./chalk { Chalk }
import ./goats { coats }
import ./layout
import ./lettering
import ./point { Point }
import ./pose { Pose }

pub fn draw_thought(chalk: Chalk, goat: Goat, pose: Pose, center: Point) {
  (color, thinker) = (coats[goat.id], pose.middle())
  chalk.ring(thinker, 46.0 * pose.scale, color, strength: 0.6)
  chalk.ring(thinker.toward(center, 0.38), 6.0, color)
  chalk.at(center, () => {
    chalk.solid(bubble.outline, color, tint: 0.04, strength: 0.9)
    lettering.write_centered(chalk, goat.name(), Point(0.0, -48.0), color, size: 1.3)
    for row, line in working.thought_lines(goat.sum) {
      y = -20.0 + 24.0 * F64(row)
      lettering.write(chalk, line.label, Point(-60.0, y), :white, size: 1.1)
      lettering.write_centered(chalk, line.figures, Point(48.0, y), :white, size: 1.1)
    }

    lettering.write_centered(
      chalk,
      working.thought_verdict(goat),
      Point(0.0, 60.0),
      :yellow,
      size: 1.25,
    )
  })
}

// A tag reaches 146 to the right of its origin, and 48 above it.
fn tag_origin(stone: Point) -> Point {
  Point(min(stone.x, layout.width - 150.0), max(stone.y, 52.0))
}

pub fn draw_tag(chalk: Chalk, stone: Stone, at: Point) {
  chalk.at(at, () => {
    chalk.solid("M-9 0A9 6 0 1 0 9 0A9 6 0 1 0 -9 0", :pink, tint: 1.0)
    chalk.ring(Point(0.0, 0.0), 17.0, :pink)
  })

  chalk.line([at + Point(14.0, -10.0), tag_origin(at) + Point(42.0, -30.0)], :pink)
  chalk.at(tag_origin(at), () => {
    chalk.solid("M42 -30L52 -48H146V-14H52L42 -30", :pink, tint: 0.08)
    lettering.write_centered(chalk, "No. {stone}", Point(98.0, -22.0), :pink, size: 1.1)
  })
}
