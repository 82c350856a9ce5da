// The parts of the picture that only change with the season: mountains, trees and grass.
import ../rules/calendar { Season }
import ./chalk { Chalk, Color }
import ./layout { height, horizon, width }
import ./point { Point, noise, wobble }

table grass_color(season: Season) -> Color {
  :spring => :green
  :summer => :moss
  :autumn => :orange
  :winter => :ice
}

pub fn draw(chalk: Chalk, season: Season) {
  draw_sky(chalk, season)
  for i, (peak, spread) in mountains { draw_mountain(chalk, i, peak, spread, season) }
  draw_hills(chalk, season)
  draw_grass(chalk, season)
  for i, (x, y) in firs {
    chalk.at(Point(x, y), () => draw_fir(chalk, season), scale: 0.75 + 0.4 * noise(i, 5))
  }

  chalk.at(Point(62.0, 640.0), () => draw_apple_tree(chalk, season), scale: 0.9)
  chalk.at(Point(1325.0, 690.0), () => draw_apple_tree(chalk, season), facing: -1.0)
}

// The dust that years of wiping have left on the slate.
pub fn draw_dust(chalk: Chalk) {
  for i in 0..70 {
    origin = Point(width * noise(i, 11), height * noise(i, 12))
    chalk.at(origin, () => {
      chalk.sketch(
        "M-170 20Q0 -50 170 20",
        :white,
        width: 30.0 + 80.0 * noise(i, 13),
        strength: 0.012,
      )
    }, turn: 0.7 * wobble(i, 14))
  }
}

table season_color(season: Season) -> Color {
  :spring => :pink
  :summer => :yellow
  :autumn => :orange
  :winter => :violet
}

// The sky is blue overhead, and takes the season's color toward the mountains.
fn draw_sky(chalk: Chalk, season: Season) {
  for i in 0..520 {
    start = Point((width + 200.0) * noise(i, 15) - 200.0, (horizon - 15.0) * noise(i, 16))
    end = start + Point(1.0, -0.16) * (120.0 + 160.0 * noise(i, 17))
    color: Color = if start.y > 290.0 + 130.0 * noise(i, 18) { season_color(season) } else { :blue }
    strength = 0.022 + 0.04 * start.y / horizon
    chalk.line([start, end], color, width: 10.0 + 22.0 * noise(i, 19), strength: strength)
  }
}

// Each one's peak, and how far its foot spreads to either side. The furthest come first.
const mountains = [
  (Point(700.0, 395.0), 170.0),
  (Point(400.0, 385.0), 150.0),
  (Point(905.0, 335.0), 220.0),
  (Point(1090.0, 372.0), 190.0),
  (Point(245.0, 345.0), 200.0),
  (Point(1330.0, 330.0), 230.0),
  (Point(40.0, 365.0), 190.0),
]

fn draw_mountain(chalk: Chalk, index: Int, peak: Point, spread: F64, season: Season) {
  (left, right) = (Point(peak.x - spread, horizon), Point(peak.x + spread, horizon))
  shoulder = Point(14.0, -5.0) * (0.5 + noise(index, 20))
  outline = [
    left,
    peak.toward(left, 0.5) + shoulder,
    peak,
    peak.toward(right, 0.4) + shoulder,
    right,
  ]
  chalk.shade(outline, :slate, 0.9)
  chalk.freehand(outline, :gray, width: 2.2, strength: 0.55)

  shadow = List.filled_by(17, i => {
    top = peak.toward(right, 0.06 + 0.05 * F64(i)) + Point(0.0, 5.0)
    (top, top + Point(-0.6, 1.0) * ((horizon - top.y) * (0.25 + 0.25 * noise(i, index))))
  })

  chalk.dashes(shadow, :violet, strength: 0.28)

  snow_line = if season == :winter { 0.9 } else { 0.45 }
  hem = List.filled_by(7, i => {
    across = peak
      .toward(outline[1], 0.8 * snow_line)
      .toward(peak.toward(outline[3], snow_line), F64(i) / 6.0)
    across + Point(0.0, F64(i % 2) * 12.0)
  })

  if season != :summer { chalk.shade(hem + [peak], :white, 0.35) }
}

// Each runs from the head of the river to the edge of the slate.
const ridges = [
  "M515 500Q400 500 270 455Q130 405 -9 470",
  "M540 500Q760 470 920 482Q1180 395 1409 470",
]

fn draw_hills(chalk: Chalk, season: Season) {
  color = grass_color(season)
  for ridge in ridges {
    chalk.solid("{ridge}V{horizon}Z", :slate)
    chalk.sketch(ridge, color, strength: 0.75)
    for i in 1..5 {
      chalk.at(Point(0.0, 9.0 * F64(i)), () => {
        chalk.sketch(ridge, color, width: 15.0, strength: 0.13 - 0.022 * F64(i))
      })
    }
  }
}

fn draw_grass(chalk: Chalk, season: Season) {
  color = grass_color(season)

  // The side of the chalk lays down the ground, and its tip adds the blades.
  for i in 0..900 {
    start = Point(width * noise(i, 30) - 60.0, horizon + 12.0 + (height - horizon) * noise(i, 31))
    end = start + Point(1.0, -0.09) * (70.0 + 110.0 * noise(i, 32))
    strength = if season == :winter { 0.06 } else { 0.055 }
    chalk.line([start, end], color, width: 3.0 + 9.0 * noise(i, 33), strength: strength)
  }

  for i in 0..if season == :winter { 50 } else { 190 } {
    root = Point(width * noise(i, 34), horizon + (height - horizon) * noise(i, 35))
    (scale, turn) = (layout.scale_at(layout.along_at(root.y)), 0.25 * wobble(i, 36))
    chalk.at(root, () => draw_blades(chalk, season, i % 4 == 0), scale: scale, turn: turn)
  }
}

fn draw_blades(chalk: Chalk, season: Season, can_flower: Bool) {
  chalk.sketch("M-3 0L-7 -8M0 0L1 -12M3 0L8 -7", grass_color(season), width: 1.8, strength: 0.5)
  if can_flower and season is :spring | :summer {
    chalk.dot(Point(1.0, -14.0), 2.8, season_color(season), strength: 0.85)
  }
}

const firs = [
  (28.0, 478.0), (66.0, 466.0), (318.0, 486.0), (352.0, 498.0), (800.0, 490.0), (985.0, 478.0),
  (1018.0, 472.0), (1046.0, 482.0), (1335.0, 466.0), (1372.0, 480.0),
]

fn draw_fir(chalk: Chalk, season: Season) {
  color: Color = if season == :winter { :white } else { :moss }
  chalk.solid(
    "M0 -58L10 -40L5 -41L15 -24L8 -25L20 -8Q0 -4 -19 -8L-8 -25L-14 -24L-5 -41L-10 -40Z",
    color,
    width: 2.0,
    strength: 0.85,
  )
  chalk.sketch("M0 -6V2", :orange, strength: 0.7)
}

table leaf_color(season: Season) -> Color? {
  :spring => :pink
  :summer => :green
  :autumn => :orange
  :winter => none
}

fn draw_apple_tree(chalk: Chalk, season: Season) {
  chalk.solid("M-12 0Q-3 -25 -6 -58L5 -60Q4 -25 13 0", :orange, strength: 0.8)
  chalk.sketch(
    "M-5 -58Q-14 -80 -38 -92M-20 -80L-20 -108M0 -60Q2 -95 10 -122M4 -60Q20 -74 44 -84M24 -75L34 -106",
    :orange,
    strength: 0.8,
  )
  color = leaf_color(season) else return
  for i in 0..85 {
    (angle, reach) = (2.4 * F64(i), (F64(i) / 85.0).sqrt())
    leaf = Point(3.0 + 58.0 * reach * angle.cos(), -102.0 + 40.0 * reach * angle.sin())
    chalk.dot(leaf, 10.0, color, strength: 0.1)
    chalk.at(
      leaf,
      () => chalk.sketch("M-5 0Q0 -7 5 0", color, width: 2.0, strength: 0.7),
      turn: wobble(i, 40),
    )
  }
}
