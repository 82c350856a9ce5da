// The two trolls. By day the big one steadies the piers, and the small one hangs under the deck to
// wedge the takings in. At night each hops to a hilltop with a very long piece of chalk.
import ../rules/calendar { Time }
import ./area { Area }
import ./chalk { Chalk }
import ./point { Point }
import ./sky
import ./structure { Structure }

pub table Troll | size: F64 | hilltop: Point       | facing: F64 {
  big           | 1.0       | Point(165.0, 448.0)  | 1.0
  small         | 0.68      | Point(1200.0, 446.0) | -1.0
}

// The room that each takes on its hilltop, with its chalk reaching up to its writing.
pub const areas: List<Area> = [
  Area { left: 80.0, top: 300.0, right: 296.0, bottom: 454.0 },
  Area { left: 1040.0, top: 168.0, right: 1380.0, bottom: 452.0 },
]

// Each is drawn facing east, with its feet at the origin.
const body = "M-26 -8Q-42 -34 -24 -62Q-16 -84 4 -84Q24 -82 27 -58Q42 -30 26 -8Q0 0 -26 -8Z"
const feet = "M-22 -8Q-36 -4 -32 1H-8L-8 -5M10 -5L9 1H36Q38 -6 22 -8"
const ears = "M-19 -70L-40 -80Q-37 -60 -24 -60M22 -72L40 -82Q39 -64 27 -60"
const hair = "M-8 -83L-15 -97M0 -84L-1 -101M7 -84L14 -98M-14 -28Q0 -20 16 -28"
const nose = "M3 -66Q22 -66 22 -54Q16 -46 2 -53Q-2 -60 3 -66Z"
const grin = "M-14 -50Q2 -34 20 -45M-8 -45L-8 -54L-3 -42"
const gasp = "M-6 -42A7 8 0 1 0 8 -42A7 8 0 1 0 -6 -42"

data Stance { feet: Point, scale: F64, hands: (Point, Point) }

fn at_work(troll: Troll, bridge: Structure, seconds: F64) -> Stance {
  scale = troll.size * bridge.scale()
  (reach, tall) = (bridge.pier_offset(), 104.0 * troll.size)

  // Until there's headroom, a troll has to sit in the river.
  headroom = max(bridge.height() - tall, -0.42 * tall)
  if troll == :big {
    up = min(headroom, 0.0) - 14.0
    hands = (bridge.point(10.0 - reach, up + 58.0), bridge.point(12.0 - reach, up + 88.0))
    return Stance { feet: bridge.point(56.0 - reach, up), scale, hands }
  }

  up = headroom - 14.0
  tap = 14.0 * (7.0 * seconds).sin().abs()
  hands = (
    bridge.point(reach - 78.0, bridge.height()),
    bridge.point(reach - 16.0 - tap, bridge.height() - 8.0),
  )
  Stance { feet: bridge.point(reach - 58.0 + 4.0 * (2.0 * seconds).sin(), up), scale, hands }
}

pub fn draw_under_bridge(chalk: Chalk, bridge: Structure, time: Time) {
  if sky.darkness(time) > 0.0 { return }
  chalk.at(Point(0.0, 0.0), () => {
    chalk.keep_above(bridge.point(0.0, -16.0).y)
    for troll in Troll.all {
      var stance = at_work(troll, bridge, time.seconds())
      if bridge.tumble is not none { stance.hands = waving(stance.feet, stance.scale, time) }
      draw_figure(chalk, troll, stance, time.water() != :open or bridge.tumble is not none)
    }
  })
}

fn waving(at: Point, scale: F64, time: Time) -> (Point, Point) {
  flail = 12.0 * (11.0 * time.seconds()).sin()
  (at + Point(flail - 52.0, -98.0) * scale, at + Point(flail + 52.0, -98.0) * scale)
}

// `tip` is where the troll is writing.
pub fn draw_at_night(chalk: Chalk, troll: Troll, bridge: Structure, time: Time, tip: Point) {
  dark = sky.darkness(time)
  if dark == 0.0 { return }
  start = at_work(troll, bridge, time.seconds())
  at = start.feet.leap(troll.hilltop, dark, 120.0)
  scale = start.scale + (1.15 * troll.size - start.scale) * dark
  var hands = waving(at, scale, time)
  if dark == 1.0 {
    grip = at + Point(46.0 * troll.facing, -40.0) * scale
    chalk.line([grip, tip], :gray, width: 3.0, strength: 0.55)
    chalk.dot(tip, 3.5, :white)
    hands = if troll.facing > 0.0 { (hands.0, grip) } else { (grip, hands.1) }
  }

  draw_figure(chalk, troll, Stance { feet: at, scale, hands }, false)
}

fn draw_figure(chalk: Chalk, troll: Troll, stance: Stance, is_aghast: Bool) {
  for (side, hand) in [(-1.0, stance.hands.0), (1.0, stance.hands.1)] {
    shoulder = stance.feet + Point(24.0 * side, -46.0) * stance.scale
    elbow = shoulder.toward(hand, 0.5) + Point(8.0 * side, 8.0) * stance.scale
    chalk.line([shoulder, elbow, hand], :moss, width: 8.0 * stance.scale)
    chalk.dot(hand, 7.5 * stance.scale, :green)
  }

  chalk.at(
    stance.feet,
    () => {
      for part in [ears, feet, body] { chalk.solid(part, :green, tint: 0.42, width: 2.8) }
      chalk.sketch(hair, :orange)
      chalk.solid(if is_aghast { gasp } else { grin }, :white, tint: 0.0)
      for eye in [Point(-5.0, -69.0), Point(12.0, -71.0)] {
        chalk.dot(eye, if is_aghast { 6.5 } else { 5.0 }, :white)
        chalk.dot(eye + Point(1.2, -1.2), 2.4, :night)
      }

      chalk.solid(nose, :pink, tint: 0.6)
    },
    scale: stance.scale,
    facing: troll.facing,
  )
}
