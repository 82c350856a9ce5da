// The sun, the moon, and whatever is falling.
import math { pi, tau }
import ../rules/calendar { Time, day_length, nightfall }
import ../rules/weather { Puff, puff_life }
import ./chalk { Chalk }
import ./layout { horizon, width }
import ./point { Point, noise, progress, wobble }

// From 0 by day to 1 in the night.
pub fn darkness(time: Time) -> F64 {
  (now, dusk, dawn) = (F64(time.of_day()), F64(nightfall), F64(day_length))
  progress(now, dusk - 60.0, dusk + 20.0) - progress(now, dawn - 50.0, dawn)
}

const sun_spiral = "M2 0A4 4 0 0 1 -6 0A9 9 0 0 1 12 0A14 14 0 0 1 -16 0A19 19 0 0 1 22 0A24 24 0 0 1 -27 0A27 27 0 1 1 0 27"

// The sun and the moon keep to the middle, since the trolls have the margins.
pub fn draw_sun(chalk: Chalk, time: Time) {
  if time.is_night() { return }
  share = F64(time.of_day()) / F64(nightfall)
  rise = if time.season() == :winter { 130.0 } else { 255.0 }
  glow = min(3.0 * (share * pi).sin(), 1.0)
  rays = List.filled_by(14, i => {
    direction = Point((tau * F64(i) / 14.0).cos(), (tau * F64(i) / 14.0).sin())
    (direction * 36.0, direction * (46.0 + 10.0 * F64(i % 2)))
  })

  chalk.at(Point(370.0, 330.0).leap(Point(1050.0, 330.0), share, rise), () => {
    chalk.dot(Point(0.0, 0.0), 27.0, :yellow, strength: 0.45 * glow)
    chalk.sketch(sun_spiral, :yellow, strength: glow)
    chalk.dashes(rays, :yellow, width: 3.0, strength: glow)
  }, turn: 0.25 * time.seconds())
}

// These are pressed hard, since the night is shaded over them.
pub fn draw_moon_and_stars(chalk: Chalk, time: Time) {
  dark = darkness(time)
  if dark == 0.0 { return }
  for i in 0..70 {
    twinkle = 0.7 + 0.3 * (3.0 * time.seconds() + F64(i)).sin()
    star = Point(width * noise(i, 60), 330.0 * noise(i, 61))
    chalk.dot(star, 0.8 + 1.2 * noise(i, 62), :ice, strength: dark * twinkle)
  }

  share = progress(F64(time.of_day()), F64(nightfall) - 60.0, F64(day_length))
  chalk.at(Point(580.0, 90.0).leap(Point(860.0, 90.0), share, 35.0), () => {
    chalk.solid("M8 -28A29 29 0 1 0 26 14A24 24 0 0 1 8 -28Z", :ice, tint: 0.95, strength: dark)
  })
}

pub fn draw_clouds(chalk: Chalk, puffs: [Puff], time: Time) {
  for puff in puffs {
    if time.season() == :winter {
      draw_snow(chalk, puff, time)
    } else {
      draw_rain(chalk, puff, time)
    }
  }

  for puff in puffs { draw_puff(chalk, puff) }
}

fn center_of(puff: Puff) -> Point { Point(puff.across * width, puff.down * horizon) }

// A wild cloud gathers slowly, while a smudge shows at once. Both fade as they rain themselves out.
fn strength_of(puff: Puff) -> F64 {
  gathered = if puff.origin == :wild {
    progress(F64(puff_life - puff.rain), 0.0, 90.0)
  } else {
    1.0
  }

  gathered * progress(F64(puff.rain), 0.0, 180.0)
}

// A puff never changes height, so that serves to give it a shape of its own.
fn salt_of(puff: Puff) -> Int { (puff.down * 9973.0).to_int_clamped() }

fn draw_puff(chalk: Chalk, puff: Puff) {
  (salt, strength) = (salt_of(puff), strength_of(puff))
  chalk.at(center_of(puff), () => {
    for i in 0..7 {
      smear = Point(36.0 * wobble(i, salt), 11.0 * wobble(i, salt + 1))
      chalk.dot(smear, 17.0 + 14.0 * noise(i, salt + 2), :ice, strength: 0.13 * strength)
    }

    chalk.sketch(
      "M-46 12Q-62 -10 -34 -15Q-28 -42 0 -30Q24 -42 33 -16",
      :white,
      strength: 0.7 * strength,
    )
    chalk.sketch("M-14 22Q0 31 14 22Q32 28 42 14", :blue, strength: 0.6 * strength)
  }, turn: 0.2 * wobble(0, salt))
}

// Where each drop is, as it falls from a puff to the meadow at `speed` falls a second.
fn drops(puff: Puff, time: Time, speed: F64) -> List<Point> {
  (top, salt) = (center_of(puff), salt_of(puff))
  List.filled_by(14, i => {
    start = top + Point(40.0 * wobble(i, salt + 3), 22.0)
    ground = Point(start.x + 0.1 * (650.0 - start.y), 540.0 + 300.0 * noise(i, salt + 4))
    start.toward(ground, (noise(i, salt + 5) + speed * time.seconds()).floor_mod(1.0))
  })
}

fn draw_rain(chalk: Chalk, puff: Puff, time: Time) {
  streaks = drops(puff, time, 0.9).map(drop => (drop, drop + Point(1.6, 16.0)))
  chalk.dashes(streaks, :blue, strength: 0.7 * strength_of(puff))
}

fn draw_snow(chalk: Chalk, puff: Puff, time: Time) {
  flakes = drops(puff, time, 0.13).map(drop => {
    flake = drop + Point(14.0 * (drop.y / 40.0).sin(), 0.0)
    (flake, flake + Point(0.5, 0.5))
  })

  chalk.dashes(flakes, :white, width: 5.0, strength: 0.85 * strength_of(puff))
}
