import ../rules/river { Reach }
import ../rules/valley { Valley }
import ./margins

// Points all over a label, from its tallest letters to its lowest tails.
fn ink(label: Epitaph) -> List<Point> {
  List.filled_by(41 * 3, i => {
    across = lettering.width_of(label.text) * F64(i / 3 - 20) / 40.0
    label.center + Point(across, 11.0 * F64(i % 3 - 1)).turned(label.turn) * label.scale
  })
}

fn is_on(point: Point, label: Epitaph) -> Bool {
  upright = (point - label.center).turned(-label.turn) * (1.0 / label.scale)
  upright.x.abs() < lettering.width_of(label.text) / 2.0 + 1.0 and upright.y.abs() < 12.0
}

fn expect_readable(ghosts: [Ghost]) {
  labels = place(ghosts)
  for label in labels {
    for at in ink(label) {
      expect 0.0 < at.x < 1400.0 and 0.0 < at.y < 900.0
      expect not labels.any(other => other.text != label.text and is_on(at, other))
      expect not margins.areas.any(it => it.left < at.x < it.right and it.top < at.y < it.bottom)
    }

    ghost = ghosts.first_where(it => label.text.starts_with("year {it.year}: {it.crossings} goat"))
    structure = Structure.of_ghost(ghost else panic("that label is no ghost's"))
    expect label.center.distance_to(structure.point(0.0, structure.height())) < 150.0
  }

  if ghosts.last() is some(newest) {
    expect labels.any(label => label.text.starts_with("year {newest.year}:"))
  }
}

// Most bridges fall a few tolls short of 24, so that their labels are level with the trolls' sums.
type Shortfall = Int where 0 <= it <= 24

test "no label is on another or on the trolls' writing, and the newest ghost has one" (
  first_year: u16,
  falls: List<(Reach, Shortfall)>,
) {
  expect_readable(List.filled_by(falls.size, i => {
    (reach, crossings) = (falls[i].0, 24 - falls[i].1)
    Ghost {
      number: 1 + Int(first_year) + i,
      year: 1 + Int(first_year) + i,
      reach,
      crossings,
      stones: crossings * (crossings + 1) / 2,
      fell_to: :flood,
    }
  }))
}

test "the labels can be read in each of a valley's first twelve years" {
  var valley = Valley(11)
  while valley.time.year() <= 12 { valley.step() }
  for count in 0..=11 { expect_readable(valley.river.ghosts[..count]) }
}

test "labels that have room are all kept" {
  ghosts = List.filled_by(5, i => {
    crossings = 8 + 3 * i
    stones = crossings * (crossings + 1) / 2
    Ghost { number: i + 1, year: i + 1, reach: 2, crossings, stones, fell_to: :flood }
  })

  expect place(ghosts).size == 5
}
