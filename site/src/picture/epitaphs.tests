import test_tabs { BrowserTab, wait }
import ../helpers { Mirror, open_valley, text_of }
import ../rules/fixtures { known_valley }
import ../rules/river { Reach }
import ../rules/valley { Valley }
import ./margins
import ./pixels { letters_of, nearby, shows, zoom_in }

// Points all over a label, from its tallest letters to its lowest tails.
fn ink(label: Epitaph) -> List<Point> {
  List.filled_by(41 * 3, i => {
    across = lettering.width_of(label.text) * F64(i / 3 - 20) / 40.0
    label.center + Point(across, 11.0 * F64(i % 3 - 1)).turned(label.turn) * label.scale
  })
}

fn is_on(point: Point, label: Epitaph) -> Bool {
  upright = (point - label.center).turned(-label.turn) * (1.0 / label.scale)
  upright.x.abs() < lettering.width_of(label.text) / 2.0 + 1.0 and upright.y.abs() < 12.0
}

fn expect_readable(ghosts: [Ghost], ford: Reach) {
  labels = place(ghosts, ford)
  for label in labels {
    for at in ink(label) {
      expect 0.0 < at.x < 1400.0 and 0.0 < at.y < 900.0
      expect not labels.any(other => other.strength != label.strength and is_on(at, other))
      expect not margins.areas.any(it => it.left < at.x < it.right and it.top < at.y < it.bottom)

      // The ford's stones lie in the river, up to 85 above and below its reach.
      expect layout.spot_at(at) is not none
        or (layout.along_at(at.y) - land.along(ford)).abs() > 85.0
    }

    // Two labels can have the same words, but each is as faint as its own ghost.
    (ghost, _) = bridge.lingerers(ghosts).first_where(((_, faint)) => label.strength == 1.4 * faint)
      else panic("that label is no ghost's")
    expect label.text.starts_with("year {ghost.year}: {ghost.crossings} goat")
    structure = Structure.of_ghost(ghost)
    expect label.center.distance_to(structure.point(0.0, structure.height())) < 150.0
  }

  if ghosts.last() is some(newest) {
    expect labels[0].text.starts_with("year {newest.year}: {newest.crossings} goat")
  }
}

// Most bridges fall a few tolls short of 24, so that their labels are level with the trolls' sums.
type Shortfall = Int where 0 <= it <= 24

test "no label is on another, the ford or the trolls' writing, and the newest ghost has one" (
  first_year: u16,
  falls: List<(Reach, Shortfall)>,
  ford: Reach,
) {
  expect_readable(
    List.filled_by(falls.size, i => {
      (reach, crossings) = (falls[i].0, 24 - falls[i].1)
      Ghost {
        number: 1 + Int(first_year) + i,
        year: 1 + Int(first_year) + i / 2,
        reach,
        crossings,
        stones: crossings * (crossings + 1) / 2,
        fell_to: :flood,
      }
    }),
    ford,
  )
}

test "the labels can be read in each of a valley's first twelve years" {
  var valley = Valley(11)
  while valley.time.year() <= 12 {
    known = valley.river.ghosts.size
    valley.step()
    if valley.river.ghosts.size > known { expect_readable(valley.river.ghosts, valley.river.ford) }
  }
}

test "labels that have room are all kept" {
  ghosts = List.filled_by(5, i => {
    crossings = 8 + 3 * i
    stones = crossings * (crossings + 1) / 2
    Ghost { number: i + 1, year: i + 1, reach: 2, crossings, stones, fell_to: :flood }
  })

  expect place(ghosts, 4).size == 5
}

// Whether a ghost's faint label is centered on a point, at the slant of its deck.
fn has_label(tab: BrowserTab, text: Str, center: Point, ghost: Structure) -> Bool {
  strokes = letters_of(text, Point(0.0, 5.0), 1.0)
    .flat_map(it => it)
    .map(at => center + at.turned(ghost.tilt()) * ghost.scale())
  shows(tab, strokes, nearby, pixel => pixel.r > 75, pits: 1)
}

test "in year 4's autumn, the newest ghost's label is out of the way of the trolls' sums"
    with test_tabs {
  set_time_limit(180s)
  var page = Mirror(12)

  // Just before dusk the sums have faded, so any chalk here is a label's.
  page.gallop(163)
  page.amble(2)
  zoom_in(page.tab)
  wait(250ms)
  expect text_of(page.tab, ".date") == "Year 4, autumn, day 1 of 2"
  ghost = Structure.of_ghost(page.valley.river.ghosts[3])
  over_deck =
    ghost.point(0.0, ghost.height()) + Point(0.0, -53.0).turned(ghost.tilt()) * ghost.scale()
  expect over_deck.x < 470.0 and not has_label(page.tab, "year 3: 24 goats", over_deck, ghost)
  moved = place(page.valley.river.ghosts, page.valley.river.ford)[0].center
  expect moved.distance_to(over_deck) < 60.0
    and has_label(page.tab, "year 3: 24 goats", moved, ghost)
}

test "two ghosts of one year each have a label, even the one whose deck is in the river"
    with test_tabs {
  tab = open_valley(seed: 1)
  zoom_in(tab)
  wait(250ms)
  river = known_valley(seed: 1).river
  labels = place(river.ghosts, river.ford)
  expect labels.map(label => label.text) == ["year 1: 0 goats", "year 1: 22 goats"]
  expect labels[0].center.y - labels[1].center.y > 30.0
  for i, label in labels {
    ghost = Structure.of_ghost(river.ghosts[1 - i])
    expect has_label(tab, label.text, label.center, ghost)
    expect not has_label(tab, label.text, label.center - Point(0.0, 30.0), ghost)
  }
}
