// Writes in chalk, a letter at a time.
import ./alphabet { glyph }
import ./chalk { Chalk, Color }
import ./point { Point, wobble }

const letter_gap = 2.9

// A letter in its place on a line. No two sit quite alike.
pub data Letter { path: Text, at: Point, turn: F64 }

pub fn lay_out(text: Str) -> List<Letter> {
  var letters = List<Letter>(), x = 0.0
  for letter in text.chars {
    shape = glyph(letter) else panic("the alphabet has no {letter}")
    at = Point(x, 0.6 * wobble(letters.size, 50))
    letters.push(Letter { path: shape.path, at, turn: 0.03 + 0.05 * wobble(letters.size, 51) })
    x += shape.width + letter_gap
  }

  letters
}

pub fn width_of(text: Str) -> F64 {
  var width = 0.0
  for letter in text.chars { width += (glyph(letter)?.width else 0.0) + letter_gap }
  max(width - letter_gap, 0.0)
}

// `start` is the left end of the baseline.
pub fn write(
  chalk: Chalk,
  text: Str,
  start: Point,
  color: Color,
  size: F64 = 1.0,
  strength: F64 = 1.0,
) {
  for letter in lay_out(text) {
    chalk.at(start + letter.at * size, () => {
      chalk.sketch(letter.path, color, width: 1.0 + 1.2 / size, strength: strength)
    }, scale: size, turn: letter.turn)
  }
}

pub fn write_centered(
  chalk: Chalk,
  text: Str,
  middle: Point,
  color: Color,
  size: F64 = 1.0,
  strength: F64 = 1.0,
) {
  start = middle - Point(width_of(text) * size / 2.0, 0.0)
  write(chalk, text, start, color, size: size, strength: strength)
}

// Writes centered text that can be read over anything, by first wiping a margin round each stroke.
pub fn write_over(chalk: Chalk, text: Str, middle: Point, color: Color, size: F64) {
  start = middle - Point(width_of(text) * size / 2.0, 0.0)
  for letter in lay_out(text) {
    chalk.at(start + letter.at * size, () => {
      chalk.sketch(letter.path, :slate, width: 6.0)
    }, scale: size, turn: letter.turn)
  }

  write(chalk, text, start, color, size: size)
}

// Breaks text between words, into lines that are no wider than `width`.
pub fn wrap(text: Str, width: F64) -> List<Text> {
  var lines = List<Text>()
  for word in text.split(' ') {
    if lines.last() is some(line) and width_of("{line} {word}") <= width {
      lines[lines.size - 1].add(" {word}")
    } else {
      lines.push(word)
    }
  }

  lines
}

expect wrap("a goat is a goat", 70.0) == ["a goat", "is a", "goat"]
expect width_of("to").is_near(7.0 + 2.9 + 9.0, 0.001) and width_of("") == 0.0
