import ../rules/meadow { Patch }
import ./chalk { Chalk }
import ./layout
import ./point { Point, wobble }

const stubble = "M-18 4v-4M0 0v-4M18 5v-4M-10 -9v-3M1 13v-4"
const leaves = "M0 -13C-9 -24 9 -24 0 -13C12 -20 12 -4 0 -13C-12 -4 -12 -20 0 -13Z"

// Where each tuft of a patch grows. The outer ones are eaten first.
const roots = [
  Point(0.0, 0.0), Point(-18.0, 4.0), Point(18.0, 5.0), Point(-10.0, -11.0), Point(12.0, -10.0),
  Point(1.0, 15.0),
]

// Every tuft is drawn, so the clover in a goat's sum can be counted on the slate.
pub fn draw(chalk: Chalk, patch: Patch, seconds: F64) {
  salt = patch.spot.out.to_int_clamped()
  chalk.at(
    layout.point_of(patch.bank, patch.spot),
    () => {
      if patch.is_wild { chalk.sketch(stubble, :green, strength: 0.5) }
      for i in 0..patch.tufts {
        sway = 0.3 * wobble(i, salt) + 0.08 * (1.5 * seconds + F64(i + salt)).sin()
        chalk.at(roots[i], () => draw_tuft(chalk, i == 3), turn: sway)
      }
    },
    scale: layout.scale_at(patch.spot.along),
  )
}

fn draw_tuft(chalk: Chalk, is_in_flower: Bool) {
  chalk.sketch("M0 0Q-2 -6 0 -13", :green, width: 1.8)
  chalk.solid(leaves, :green, tint: 0.7, width: 1.8)
  if is_in_flower { chalk.dot(Point(7.0, -24.0), 4.0, :pink) }
}
