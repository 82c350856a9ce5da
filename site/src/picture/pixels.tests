// Helpers for page tests that read the picture back from the canvas's own pixels.
import test_tabs { BrowserTab, TestColor, css, wait }
import ../helpers { color_near, on_screen }
import ./lettering
import ./point { Point }

// In the usual window a stroke of small writing is under two pixels wide, and the grain can hide
// it. A larger slate is slower to draw, so a test that plays for long zooms in afterward.
pub fn zoom_in(tab: BrowserTab) { tab.resize(2000, 1200) }

// The end and the middle of each of a letter's lines and curves.
pub fn points_on(path: Str) -> List<Point> {
  var points = List<Point>()
  for piece in path
      .replace("M", "|M")
      .replace("L", "|")
      .replace("Q", "|")
      .replace("C", "|")
      .replace("V", "|V")
      .split('|') {
    x = points.last()?.x else 0.0
    numbers = piece
      .replace("M", "")
      .replace("V", "{x} ")
      .split(' ')
      .list()
      .filter_map(word => word.to_float())
    controls = List.filled_by(numbers.size / 2, i => Point(numbers[2 * i], numbers[2 * i + 1]))
    end = controls.last() else continue
    if not piece.starts_with("M") { points.push(halfway([points[points.size - 1]] + controls)) }
    points.push(end)
  }

  points
}

fn halfway(controls: [Point]) -> Point {
  if controls.size == 1 { return controls[0] }
  halfway(List.filled_by(controls.size - 1, i => controls[i].toward(controls[i + 1], 0.5)))
}

// Where each letter of `text` would put chalk, if it were centered on `middle`.
pub fn letters_of(text: Str, middle: Point, size: F64) -> List<List<Point>> {
  start = middle - Point(lettering.width_of(text) * size / 2.0, 0.0)
  lettering.lay_out(text).map(letter => {
    points_on(letter.path).map(point => start + (letter.at + point.turned(letter.turn)) * size)
  })
}

// Whether each point has such a pixel at one of these offsets. The grain can take the very tip off
// a letter, so up to `pits` places may have none. The points of an i's dot are all one place.
pub fn shows(
  tab: BrowserTab,
  points: [Point],
  offsets: [Point],
  is_wanted: fn(TestColor) -> Bool,
  pits: Int = 0,
) -> Bool {
  zoom = on_screen(tab, Point(1.0, 0.0)).x
  var missed = List<Point>()
  for point in points {
    at = point * zoom
    if offsets.any(by => is_wanted(tab.color_at(css("canvas"), at.x + by.x, at.y + by.y))) {
      continue
    }

    if not missed.any(pit => pit.distance_to(point) < 0.5) { missed.push(point) }
    if missed.size > pits { return false }
  }

  true
}

fn is_chalk(pixel: TestColor) -> Bool { pixel.g > 125 }

pub const nearby = List.filled_by(6, i => Point([0.0, -1.0, 1.0][i / 2], F64(i % 2) - 0.5))

pub fn has_words(tab: BrowserTab, text: Str, middle: Point, size: F64) -> Bool {
  wait(250ms)
  shows(tab, letters_of(text, middle, size).flat_map(it => it), nearby, is_chalk, pits: 1)
}

// The same, but for just the digits of `text`.
pub fn has_digits(tab: BrowserTab, text: Str, middle: Point, size: F64) -> Bool {
  wait(250ms)
  for i, letter in letters_of(text, middle, size) {
    if text[i].is_digit() and not shows(tab, letter, nearby, is_chalk) { return false }
  }

  true
}

pub fn brightness(tab: BrowserTab, points: [Point]) -> Int {
  points.sum(at => color_near(tab, at).r) / points.size
}
