// The ghosts' labels.
import ../rules/land
import ../rules/river { Ghost, Reach }
import ./area { Area, room_by_circling }
import ./bridge
import ./chalk { Chalk }
import ./layout
import ./lettering
import ./margins
import ./point { Point }
import ./structure { Structure }

// Any further from its place than this, and a faint label would seem to be another ghost's.
const furthest_move = 70

pub data Epitaph { text: Text, center: Point, scale: F64, turn: F64, strength: F64 }

fn over_deck(ghost: Ghost, strength: F64) -> Epitaph {
  structure = Structure.of_ghost(ghost)
  (scale, turn) = (structure.scale(), structure.tilt())
  Epitaph {
    text: "year {ghost.year}: {ghost.crossings.with_noun("goat", "goats")}",
    center: structure.point(0.0, structure.height()) + Point(0.0, -53.0).turned(turn) * scale,
    scale,
    turn,
    strength: 1.4 * strength,
  }
}

fn Epitaph.area(self) -> Area {
  corner = Point(lettering.width_of(@text) / 2.0 + 4.0, 13.0) * @scale
  (cos, sin) = (@turn.cos(), @turn.sin().abs())
  Area.around(@center, Point(corner.x * cos + corner.y * sin, corner.x * sin + corner.y * cos))
}

// All of the ford's stones, which would hide the label of a low ghost.
fn area_of_ford(ford: Reach) -> Area {
  along = land.along(ford)
  Area.around(layout.midstream(along), Point(layout.half_width(along) + 70.0, 36.0))
}

// Newer ghosts have first choice, and the newest one's label goes as far as it has to.
pub fn place(ghosts: [Ghost], ford: Reach) -> List<Epitaph> {
  var placed = List<Epitaph>(), taken = margins.areas + [area_of_ford(ford)]
  for (ghost, strength) in bridge.lingerers(ghosts).reversed() {
    usual = over_deck(ghost, strength)
    furthest = if placed.is_empty() { area.anywhere } else { furthest_move }
    room = room_by_circling(usual.area(), taken, usual.center, last_radius: furthest) else continue
    placed.push(Epitaph { ..usual, center: room.center() })
    taken.push(room)
  }

  placed
}

pub fn Epitaph.draw(self, chalk: Chalk) {
  chalk.at(@center, () => {
    lettering.write_centered(chalk, @text, Point(0.0, 5.0), :white, strength: @strength)
  }, scale: @scale, turn: @turn)
}
