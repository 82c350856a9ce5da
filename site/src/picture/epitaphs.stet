// The ghosts' labels.
import ../rules/river { Ghost }
import ./bridge
import ./chalk { Chalk }
import ./lettering
import ./point { Point }
import ./structure { Structure }

pub data Epitaph { text: Text, center: Point, scale: F64, turn: F64, strength: F64 }

fn over_deck(ghost: Ghost, strength: F64) -> Epitaph {
  structure = Structure.of_ghost(ghost)
  (scale, turn) = (structure.scale(), structure.tilt())
  Epitaph {
    text: "year {ghost.year}: {ghost.crossings.with_noun("goat", "goats")}",
    center: structure.point(0.0, structure.height()) + Point(0.0, -53.0).turned(turn) * scale,
    scale,
    turn,
    strength: 1.4 * strength,
  }
}

pub fn place(ghosts: [Ghost]) -> List<Epitaph> {
  bridge.lingerers(ghosts).map(((ghost, strength)) => over_deck(ghost, strength))
}

pub fn Epitaph.draw(self, chalk: Chalk) {
  chalk.at(@center, () => {
    lettering.write_centered(chalk, @text, Point(0.0, 5.0), :white, strength: @strength)
  }, scale: @scale, turn: @turn)
}
