// A box of chalks, and the few marks that they make.
import browser
import math { tau }
import ./point { Point, noise, wobble }

pub table Color | css: Literal {
  slate         | "#232f31"
  night         | "#0d141f"
  white         | "#f4f1e6"
  gray          | "#b4bdba"
  blue          | "#86c8ee"
  ice           | "#d5eef7"
  green         | "#9ade8b"
  moss          | "#6fae7c"
  yellow        | "#f8de7e"
  orange        | "#f2a865"
  pink          | "#f6a6bd"
  violet        | "#c5aef5"
}

pub data Chalk { pen: CanvasRenderingContext2D }

// `strength` is how hard the chalk is pressed, from 0 to 1.
fn Chalk.press(self, color: Color, width: F64, strength: F64) {
  @pen.stroke_style = color.css
  @pen.line_width = width
  @pen.global_alpha = strength.clamp(0.0, 1.0)
}

fn Chalk.press_flat(self, color: Color, strength: F64) {
  @pen.fill_style = color.css
  @pen.global_alpha = strength.clamp(0.0, 1.0)
}

fn Chalk.follow(self, points: [Point]) {
  @pen.begin_path()
  for point in points { @pen.line_to(point.x, point.y) }
}

pub fn Chalk.line(self, points: [Point], color: Color, width: F64 = 2.5, strength: F64 = 1.0) {
  @press(color, width, strength)
  @follow(points)
  @pen.stroke()
}

// Many separate straight strokes, which are quicker to draw together.
pub fn Chalk.dashes(
  self,
  ends: [(Point, Point)],
  color: Color,
  width: F64 = 2.0,
  strength: F64 = 1.0,
) {
  @press(color, width, strength)
  @pen.begin_path()
  for (from, to) in ends {
    @pen.move_to(from.x, from.y)
    @pen.line_to(to.x, to.y)
  }

  @pen.stroke()
}

// Rubs the side of the chalk over an area.
pub fn Chalk.shade(self, outline: [Point], color: Color, strength: F64) {
  @press_flat(color, strength)
  @follow(outline)
  @pen.fill()
}

pub fn Chalk.dot(self, center: Point, radius: F64, color: Color, strength: F64 = 1.0) {
  @press_flat(color, strength)
  @pen.begin_path()
  @pen.arc(center.x, center.y, radius, 0, tau)
  @pen.fill()
}

pub fn Chalk.ring(self, center: Point, radius: F64, color: Color, strength: F64 = 1.0) {
  @press(color, 2.5, strength)
  @pen.begin_path()
  @pen.arc(center.x, center.y, radius, 0, tau)
  @pen.stroke()
}

// Draws a path that's written as in SVG.
pub fn Chalk.sketch(self, path: Str, color: Color, width: F64 = 2.5, strength: F64 = 1.0) {
  @press(color, width, strength)
  @pen.stroke(Path2D(path))
}

// Wipes the slate inside a path, tints it and outlines it, so that it hides what's behind.
pub fn Chalk.solid(
  self,
  path: Str,
  color: Color,
  tint: F64 = 0.25,
  width: F64 = 2.4,
  strength: F64 = 1.0,
) {
  shape = Path2D(path)
  @press_flat(:slate, strength)
  @pen.fill(shape)
  @press_flat(color, tint * strength)
  @pen.fill(shape)
  @press(color, width, strength)
  @pen.stroke(shape)
}

// Has `draw` work around another origin. A `facing` of -1 mirrors it.
pub fn Chalk.at(
  self,
  origin: Point,
  draw: fn(),
  scale: F64 = 1.0,
  turn: F64 = 0.0,
  facing: F64 = 1.0,
) {
  @pen.save()
  @pen.translate(origin.x, origin.y)
  @pen.rotate(turn)
  @pen.scale(scale * facing, scale)
  draw()
  @pen.restore()
}

// Hides whatever is drawn below `y`, until the end of the `at` that this is called in.
pub fn Chalk.keep_above(self, y: F64) {
  @pen.begin_path()
  @pen.rect(-1000, y - 1000.0, 2000, 1000)
  @pen.clip()
}

// A long line as a hand would draw it: gone over twice, and never quite straight.
pub fn Chalk.freehand(self, corners: [Point], color: Color, width: F64 = 2.5, strength: F64 = 1.0) {
  for pass in 0..2 {
    var points = List<Point>()
    for i in 1..corners.size {
      steps = (corners[i - 1].distance_to(corners[i]) / 18.0).to_int_clamped(1, 100)
      for step in (if i == 1 { 0 } else { 1 })..=steps {
        shake = Point(wobble(points.size, pass), wobble(points.size, pass + 2)) * (1.0 + F64(pass))
        points.push(corners[i - 1].toward(corners[i], F64(step) / F64(steps)) + shake)
      }
    }

    @line(points, color, width: width / F64(pass + 1), strength: strength / F64(pass + 1))
  }
}

// Chalk for a canvas. Resizing a canvas resets its pen, so ask again after that.
pub fn chalk_for(canvas: HTMLCanvasElement) -> Chalk {
  pen = canvas.get_context("2d") else panic("this browser can't draw on a canvas")
  pen.line_cap = :round
  pen.line_join = :round
  Chalk { pen }
}

pub fn spare_canvas(width: Int, height: Int) -> HTMLCanvasElement {
  canvas = document.create_element("canvas")
  canvas.width = width
  canvas.height = height
  canvas
}

// The pits in the slate that chalk skips over. Laid over a finished picture, they make it chalky.
pub fn grain() -> CanvasPattern {
  tile = spare_canvas(192, 192)
  chalk = chalk_for(tile)
  for i in 0..15_000 {
    chalk.press_flat(:slate, 0.1 + 0.55 * noise(i, 1))
    chalk.pen.fill_rect(
      (192.0 * noise(i, 2)).floor(),
      (192.0 * noise(i, 3)).floor(),
      1.0 + noise(i, 4),
      1,
    )
  }

  chalk.pen.create_pattern(tile, "repeat") else panic("the grain couldn't be made")
}
