// The bridge's woodwork, its stones, and the ghosts of the bridges before it.
import ../rules/calendar { Time }
import ../rules/land { Bank }
import ../rules/river { Ghost, River }
import ./chalk { Chalk, Color }
import ./layout
import ./lettering
import ./point { Point, noise, wobble }
import ./structure { Structure }

// Older ghosts than these have been rubbed away altogether.
const lingering = 5

const stone_shapes: List<Str> = [
  "M-10 1Q-10 -5 -1 -4.5Q10 -5 10 0Q10 5 0 4.5Q-9 5 -10 1Z",
  "M-10 3L-8.5 -3L2 -4.5L10 -2.5L9 3.5L-1 4.5Z",
  "M-10.5 0Q-7 -5 4 -4Q11 -3 10 2Q4 5.5 -6 4Z",
  "M-9 4Q-11 -4 -5 -4.5L7 -4Q11 0 8.5 4Z",
]

const stone_colors: List<Color> = [:white, :gray, :white, :ice, :gray, :white, :yellow]

// A stone keeps its own shape and color wherever it goes.
pub fn draw_stone(chalk: Chalk, stone: Int, at: Point, scale: F64, spin: F64 = 0.0) {
  (shape, color) =
    (stone_shapes[stone % stone_shapes.size], stone_colors[stone % stone_colors.size])
  turn = spin + 0.14 * wobble(stone, 80)
  chalk.at(at, () => chalk.solid(shape, color, tint: 0.45, width: 1.8), scale: scale, turn: turn)
}

pub fn draw_woodwork(chalk: Chalk, structure: Structure, color: Color, strength: F64) {
  if structure.tumble is none {
    for bank in Bank.all {
      draw_ladder(chalk, structure.ladder_foot(bank), structure.deck_end(bank), color, strength)
    }
  }

  end = structure.half_span()
  on_deck(chalk, structure, () => {
    chalk.solid("M{-end} 0H{end}V-10H{-end}Z", color, tint: 0.45, strength: strength)
    for i in 0..=6 {
      (x, gap) = (-end + end * F64(i) / 3.0, end / 3.0)
      rope = if i < 6 { "q{gap / 2.0} 13 {gap} 0" } else { "" }
      chalk.sketch("M{x} 0L{x + 2.0 * wobble(i, 81)} -37m0 4{rope}", color, strength: strength)
    }
  })
}

fn on_deck(chalk: Chalk, structure: Structure, draw: fn()) {
  middle = structure.point(0.0, structure.height())
  chalk.at(middle, draw, scale: structure.scale(), turn: structure.tilt())
}

fn draw_ladder(chalk: Chalk, foot: Point, top: Point, color: Color, strength: F64) {
  length = foot.distance_to(top)
  half_rung = Point(foot.y - top.y, top.x - foot.x) * (6.0 / length)
  count = (length / 15.0).to_int_clamped(1, 100)
  rungs = List.filled_by(count, i => {
    middle = foot.toward(top, (F64(i) + 0.5) / F64(count))
    (middle - half_rung * 1.3, middle + half_rung * 1.3 + Point(0.0, 2.5 * wobble(i, 82)))
  })

  rails = [(foot - half_rung, top - half_rung), (foot + half_rung, top + half_rung)]
  chalk.dashes(rungs + rails, color, width: 1.9, strength: 0.85 * strength)
}

pub fn draw_sign(chalk: Chalk, structure: Structure, river: River, time: Time) {
  (words, color): (Text, Color) = if river.is_shut(time) {
    ("Shut", :pink)
  } else {
    ("Toll {river.toll}", :yellow)
  }

  on_deck(chalk, structure, () => {
    chalk.sketch("M-40 -10L-42 -72M40 -10L41 -74", :orange)
    chalk.solid("M-62 -71L-61 -110L63 -113L62 -73Z", color, tint: 0.1)
    lettering.write_centered(chalk, words, Point(0.0, -80.0), color, size: 1.45)
  })
}

// It's on the side toward the middle of the slate, which a phone shows and the trolls leave free.
pub fn creak_center(structure: Structure) -> Point {
  side = if structure.point(0.0, 0.0).x < layout.width / 2.0 { 1.0 } else { -1.0 }
  structure.point(side * (structure.half_span() + 110.0), 0.5 * structure.height() + 90.0)
}

pub fn draw_creak(chalk: Chalk, structure: Structure) {
  lettering.write_over(chalk, "creak!", creak_center(structure), :yellow, 1.8)
}

// The ghosts that still show, oldest first, and how strongly each one does.
pub fn lingerers(ghosts: [Ghost]) -> List<(Ghost, F64)> {
  shown = ghosts[max(ghosts.size - lingering, 0)..]
  List.filled_by(shown.size, i => (shown[i], 0.3 * 0.68.powi(shown.size - 1 - i)))
}

pub fn draw_ghosts(chalk: Chalk, ghosts: [Ghost]) {
  for (ghost, strength) in lingerers(ghosts) { draw_ghost(chalk, ghost, strength) }
}

fn draw_ghost(chalk: Chalk, ghost: Ghost, strength: F64) {
  structure = Structure.of_ghost(ghost)
  for i in 0..ghost.stones {
    at = structure.stone(i)

    // The cloth went over it in slanting strokes, and dragged some of the chalk along.
    spared = 0.55 + 0.55 * ((at.y + 0.5 * at.x) / 17.0).sin()
    smear = at + Point(30.0, -15.0) * (0.4 + noise(i, 83))
    chalk.line([at, smear], :white, width: 13.0, strength: 0.09 * strength)
    shape = stone_shapes[i % stone_shapes.size]
    chalk.at(
      at,
      () => chalk.sketch(shape, :white, width: 1.8, strength: strength * spared),
      scale: structure.scale(),
    )
  }

  if not is_low(structure) { draw_woodwork(chalk, structure, :white, 0.6 * strength) }
}

// A bridge that took few tolls has its deck in front of the river, and not the sky.
fn is_low(structure: Structure) -> Bool {
  structure.point(0.0, structure.height()).y > layout.horizon
}

pub fn draw_low_decks(chalk: Chalk, ghosts: [Ghost]) {
  for (ghost, strength) in lingerers(ghosts) {
    structure = Structure.of_ghost(ghost)
    if is_low(structure) { draw_woodwork(chalk, structure, :white, strength) }
  }
}
