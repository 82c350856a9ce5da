// Draws a goat. Each is drawn facing east, with its feet at the origin.
import math { pi }
import ../rules/stones { GoatId }
import ./chalk { Chalk, Color }
import ./lettering
import ./point { Point }
import ./pose { Pose, neck }
import ./water

pub const coats: List<Color> = [:white, :yellow, :pink, :gray, :violet, :blue, :orange, :ice]

const body = "M-22 -20Q-26 -37 -12 -37L12 -36Q23 -36 22 -24Q20 -15 10 -16L6 -12L2 -15L-3 -11L-7 -15L-12 -12L-15 -16Q-21 -16 -22 -20ZM-22 -32L-29 -42L-19 -36"
const head = "M-5 -5L3 -21Q7 -28 14 -24L27 -15Q29 -10 23 -9L13 -11L7 4"
const ear = "M6 -20Q-3 -25 -9 -18Q-1 -14 6 -20"
const horns_and_beard = "M8 -25Q5 -37 -7 -35M12 -25Q12 -39 1 -41M21 -9L19 0M17 -10L18 -1"

const splash =
  "M-44 2Q-36 8 -28 2Q-20 8 -12 2Q-4 8 4 2Q12 8 20 2Q28 8 36 2M40 -4L47 -10M-46 -4L-52 -9"

pub fn draw(chalk: Chalk, id: GoatId, pose: Pose, seconds: F64) {
  // Each goat keeps its own time, so that they don't march in step.
  (color, beat) = (coats[id], seconds + F64(id))
  chalk.at(
    pose.feet,
    () => draw_lowered(chalk, pose, color, beat),
    scale: pose.scale,
    turn: pose.tilt,
    facing: pose.facing,
  )
  water.draw_splash(chalk, pose.feet, pose.scale, pose.splash)
  if pose.gait == :sleeping {
    risen = (0.5 * beat).floor_mod(1.0)
    snore = pose.middle() + Point(8.0, -28.0) * (0.6 + risen)
    lettering.write(chalk, "z", snore, color, strength: 1.0 - risen)
  }
}

fn draw_lowered(chalk: Chalk, pose: Pose, color: Color, beat: F64) {
  if pose.sunk > 0.0 {
    chalk.sketch(splash, :ice)
    chalk.keep_above(2.0)
  }

  chalk.at(Point(0.0, pose.lowered()), () => draw_figure(chalk, pose, color, beat))
}

fn draw_figure(chalk: Chalk, pose: Pose, color: Color, beat: F64) {
  if pose.gait != :sleeping { draw_legs(chalk, pose, color, beat) }
  chalk.solid(body, color, tint: 0.65)
  bob = match pose.gait {
    :eating => 0.1 * (9.0 * beat).sin()
    :walking => 0.06 * (13.0 * beat).sin()
    :standing => 0.04 * (2.0 * beat).sin()
    :sleeping | :sliding => 0.0
  }

  chalk.at(neck, () => {
    chalk.solid(head, color, tint: 0.65)
    chalk.sketch(horns_and_beard, :white)
    chalk.solid(ear, color, tint: 0.3, width: 1.8)
    if pose.gait == :sleeping {
      chalk.sketch("M12 -19L17 -17", :night, width: 1.6)
    } else {
      chalk.dot(Point(14.5, -18.0), 2.1, :night)
    }
  }, turn: pose.gait.nod + bob)
}

fn draw_legs(chalk: Chalk, pose: Pose, color: Color, beat: F64) {
  for i, hip in [-18.0, -12.0, 11.0, 17.0] {
    swing = match pose.gait {
      :walking => 7.0 * (13.0 * beat + pi * F64((i + 1) / 2)).sin()
      :sliding => 0.9 * hip
      else => 0.0
    }

    leg = [Point(hip, -18.0), Point(hip + 0.5 * swing + 0.1 * hip, -9.0), Point(hip + swing, 0.0)]
    chalk.line(leg, color, width: 3.0)
  }
}
