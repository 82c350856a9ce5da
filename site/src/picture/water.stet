// The river, running, frozen or in flood.
import ../rules/calendar { Time, flood_crest, flood_length }
import ../rules/land { Bank, river_length }
import ../rules/valley { Valley }
import ./chalk { Chalk }
import ./layout { half_width, midstream }
import ./point { Point, noise, progress, wobble }

// From 0 for open water to 1 for solid ice.
pub fn iciness(time: Time) -> F64 {
  since = F64(time.of_season())
  match time.water() {
    :frozen => progress(since, -15.0, 45.0)
    :flood => 1.0 - progress(since, 0.0, 200.0)
    :open => 0.0
  }
}

// From 0 to 1 at the height of the flood.
fn spate(time: Time) -> F64 {
  (now, crest) = (F64(time.of_year()), F64(flood_crest))
  progress(now, 100.0, crest) - progress(now, crest + 120.0, F64(flood_length))
}

fn shore(bank: Bank, overflow: F64) -> List<Point> {
  List.filled_by(42, i => {
    along = 25.0 * F64(i)
    midstream(along) + Point(layout.side(bank) * half_width(along) * (1.0 + overflow), 0.0)
  })
}

// Where the current has carried the thing numbered `index`, after `distance`.
fn afloat(index: Int, distance: F64) -> Point {
  along = (river_length * noise(index, 70) + distance).floor_mod(river_length)
  midstream(along) + Point(0.78 * half_width(along) * wobble(index, 71), 0.0)
}

pub fn draw(chalk: Chalk, valley: Valley) {
  time = valley.time
  overflow = 0.22 * spate(time)
  (west, east) = (shore(:west, overflow), shore(:east, overflow))
  surface = west + east.reversed()
  chalk.shade(surface, :slate, 0.7)
  chalk.shade(surface, :blue, 0.25 + 0.2 * spate(time) + 0.015 * F64(valley.weather.swell()))
  chalk.shade(surface, :ice, 0.26 * iciness(time))
  chalk.freehand(west, :blue)
  chalk.freehand(east, :blue)
  if iciness(time) < 1.0 { draw_ripples(chalk, time) }
  if iciness(time) > 0.0 { draw_cracks(chalk, iciness(time)) }
  if time.water() == :flood { draw_floes(chalk, time) }
}

fn size_at(point: Point) -> F64 { half_width(layout.along_at(point.y)) / 120.0 }

fn draw_ripples(chalk: Chalk, time: Time) {
  speed = if time.water() == :flood { 260.0 } else { 45.0 }
  for i in 0..55 {
    ripple = afloat(i, speed * time.seconds())
    glint = (0.55 + 0.3 * (2.0 * time.seconds() + F64(i)).sin()) * (1.0 - iciness(time))
    chalk.at(ripple, () => {
      chalk.sketch("M-18 0Q-12 5 -6 0Q0 5 6 0Q12 5 18 0", :blue, width: 2.2, strength: glint)
    }, scale: size_at(ripple))
  }
}

fn draw_cracks(chalk: Chalk, strength: F64) {
  for i in 0..34 {
    mark = if i % 3 == 0 { "M-26 2L-10 -3L2 3L24 -2M2 3L8 11" } else { "M-10 5L6 -5M2 5L13 -2" }
    crack = afloat(i, 0.0)
    chalk.at(
      crack,
      () => chalk.sketch(mark, :white, width: 1.8, strength: 0.8 * strength),
      scale: size_at(crack),
    )
  }
}

fn draw_floes(chalk: Chalk, time: Time) {
  since = F64(time.of_year())
  strength = progress(since, 0.0, 60.0) - progress(since, 420.0, F64(flood_length))
  for i in 0..22 {
    floe = afloat(i, since * since / 260.0)
    chalk.at(
      floe,
      () => {
        chalk.solid("M-30 0L-16 -10L14 -11L31 -2L18 9L-12 10Z", :ice, tint: 0.5, strength: strength)
      },
      scale: size_at(floe),
      turn: 0.2 * wobble(i, 72),
    )
  }
}

// The great wave, which is timed to reach the doomed bridge just as the flood crests.
pub fn draw_wave(chalk: Chalk, valley: Valley) {
  time = valley.time
  fallen = if time.of_year() < flood_crest { none } else { valley.river.ghosts.last()?.reach }
  along = land.along(fallen else valley.river.bridge) + 3.6 * F64(time.of_year() - flood_crest)
  if not (0.0 < along < river_length + 450.0) { return }
  chalk.at(midstream(along), () => {
    chalk.solid(
      "M-150 8Q-90 -10 -62 -70Q-30 -138 42 -128Q98 -116 94 -74Q82 -88 72 -72Q62 -92 48 -76Q22 -84 24 -48Q36 -4 150 8Q0 34 -150 8Z",
      :blue,
      tint: 0.55,
      width: 3.0,
    )
    chalk.sketch(
      "M-100 4Q-60 -20 -42 -66Q-18 -116 40 -112M-60 10Q-30 -20 -20 -60Q-4 -98 34 -96M-14 12Q-6 -20 2 -58M30 12Q18 -6 14 -24",
      :white,
      strength: 0.8,
    )
    for i in 0..26 {
      flown = (noise(i, 73) + 1.6 * time.seconds()).floor_mod(1.0)
      start = Point(20.0 + 70.0 * wobble(i, 74), -118.0)
      spray = start.leap(start + Point(70.0, 50.0), flown, 60.0 * noise(i, 75))
      chalk.dot(spray, 2.0 + 3.0 * noise(i, 76), :white, strength: 1.0 - flown)
    }
  }, scale: half_width(along) / 122.0)
}

// The spray from something that has fallen in. It shows while `share` is between 0 and 1.
pub fn draw_splash(chalk: Chalk, at: Point, scale: F64, share: F64) {
  if not (0.0 < share < 1.0) { return }
  for i in 0..36 {
    outward = Point(wobble(i, 77), 0.0) * scale
    (from, to) = (at + outward * 30.0, at + outward * 75.0)
    height = (25.0 + 55.0 * noise(i, 78)) * scale
    streak = [0.8 * share, share].map(flown => from.leap(to, flown, height))
    chalk.line(streak, :ice, width: 3.0, strength: 2.0 * (1.0 - share))
  }
}
