// The trolls' sums and theories, which they write in the top corners of the slate at night.
import ../rules/calendar { Time }
import ../rules/reckoning { Reckoning }
import ./area { Area }
import ./chalk { Chalk, Color }
import ./layout
import ./lettering
import ./point { Point, progress }
import ./sky

const line_height = 38.0
const letter_size = 1.4
const sums_start = Point(36.0, 42.0)
const theory_start = Point(1040.0, 42.0)
const theory_width = 330.0

// All the room that the sums and the graph ever take, and all that a theory does.
pub const areas: List<Area> = [
  Area { left: 0.0, top: 0.0, right: 428.0, bottom: 302.0 },
  Area { left: 1034.0, top: 0.0, right: layout.width, bottom: 170.0 },
]

// Each of these draws as much as has been written so far, and returns where the chalk has got to.

pub fn draw_sums(chalk: Chalk, reckoning: Reckoning, time: Time) -> Point {
  since = F64(time.tick - reckoning.time.tick)
  tip = write_lines(
    chalk,
    reckoning.sums(),
    sums_start,
    :yellow,
    progress(since, 10.0, 180.0),
    strength(time),
  )
  if since <= 180.0 {
    tip
  } else {
    draw_graph(chalk, progress(since, 180.0, 240.0), strength(time))
  }
}

pub fn draw_theory(chalk: Chalk, reckoning: Reckoning, time: Time) -> Point {
  written = progress(F64(time.tick - reckoning.time.tick), 60.0, 230.0)
  write_lines(chalk, theory_lines(reckoning.theory()), theory_start, :pink, written, strength(time))
}

fn theory_lines(theory: Str) -> List<Text> {
  lettering.wrap("Theory: {theory}", theory_width / letter_size)
}

// Last night's work stays up faintly through the morning, and is gone by dusk.
fn strength(time: Time) -> F64 {
  if time.is_night() { return max(sky.darkness(time), 0.6) }
  0.6 * (1.0 - progress(F64(time.of_day()), 300.0, 720.0))
}

fn write_lines(
  chalk: Chalk,
  lines: [Text],
  start: Point,
  color: Color,
  share: F64,
  pressure: F64,
) -> Point {
  var letters_left = (share * F64(lines.sum(line => line.char_count()))).to_int_clamped()
  var tip = start
  for row, line in lines {
    if letters_left == 0 { break }
    var written = ""
    for letter in line.chars {
      if letters_left == 0 { break }
      written.push_char(letter)
      letters_left -= 1
    }

    at = start + Point(0.0, line_height * F64(row))
    lettering.write(chalk, written, at, color, size: letter_size, strength: pressure)
    tip = at + Point(lettering.width_of(written) * letter_size + 6.0, 0.0)
  }

  tip
}

// Wealth against time, going only one way.
fn draw_graph(chalk: Chalk, share: F64, pressure: F64) -> Point {
  origin = Point(44.0, 296.0)
  axes = [origin + Point(0.0, -84.0), origin, origin + Point(330.0, 0.0)]
  chalk.freehand(axes, :white, strength: 0.8 * pressure)
  lettering.write(chalk, "us", origin + Point(52.0, -24.0), :white, size: 1.1, strength: pressure)
  chalk.dot(origin + Point(62.0, -9.0), 5.0, :green, strength: pressure)

  curve = List.filled_by(25, i => {
    along = share * F64(i) / 24.0
    origin + Point(350.0 * along, -8.0 - 128.0 * along.powi(4))
  })

  chalk.line(curve, :green, width: 3.2, strength: pressure)
  chalk.at(curve[24], () => {
    chalk.sketch("M-14 -8L0 0L-14 8", :green, width: 3.2, strength: pressure)
  }, turn: curve[23].angle_to(curve[24]))

  curve[24]
}
