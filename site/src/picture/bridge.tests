import test_tabs { wait }
import ../helpers { Mirror, open_valley }
import ../rules/fixtures { known_valley }
import ../rules/land
import ../rules/river { Reach }
import ./area { Area }
import ./margins
import ./pixels { brightness, has_digits, has_words, letters_of, nearby, shows, zoom_in }
import ./sky
import ./stage { Stage }
import ./structure { courses_for }
import ./trolls

test "a creak is beside any bridge, and clear of the trolls and their writing" (reach: Reach) {
  for tolls in 0..=24 {
    for lean in [-50.0, 0.0, 50.0] {
      courses = courses_for(tolls * (tolls + 1) / 2)
      standing = Structure { along: land.along(reach), courses, number: tolls, lean }
      center = creak_center(standing)
      word = Area.around(center, Point(lettering.width_of("creak!") / 2.0, 17.0) * 1.8)
      expect not (margins.areas + trolls.areas).any(theirs => word.overlaps(theirs))
      expect 0.0 < word.left and word.right < 1400.0 and 0.0 < word.top and word.bottom < 900.0
      for stone in 0..tolls * (tolls + 1) / 2 {
        expect not word.overlaps(Area.around(standing.stone(stone), Point(10.0, 5.0)))
      }

      ladders = Bank.all.map(it => standing.ladder_foot(it).toward(standing.deck_end(it), 0.5))
      expect ladders.any(middle => middle.distance_to(center) < 160.0)
    }
  }
}

test "the bridge's sign gives the toll" with test_tabs {
  tab = open_valley()
  zoom_in(tab)
  deck = Stage(known_valley()).structure
  sign = deck.point(0.0, deck.height()) + Point(deck.tilt(), -1.0) * (80.0 * deck.scale())
  expect [8, 9, 10].filter(toll => has_digits(tab, "Toll {toll}", sign, 1.45 * deck.scale())) == [9]
}

test "the toll's sign reads Shut from a collapse until the bridge reopens" with test_tabs {
  set_time_limit(180s)
  var page = Mirror(11)
  page.run_to(18_645)
  zoom_in(page.tab)
  for (tick, said) in [
    (18_645, "Toll 24"), (18_660, "Shut"), (19_005, "Shut"), (19_020, "Toll 1"),
  ] {
    page.run_to(tick)
    wait(250ms)
    (deck, light) = (page.stage.structure, 1.0 - 0.36 * sky.darkness(page.valley.time))
    for words in ["Toll 24", "Shut", "Toll 1"] {
      strokes = letters_of(words, Point(0.0, -80.0), 1.45)
        .flat_map(it => it)
        .map(at => deck.point(0.0, deck.height()) + at.turned(deck.tilt()) * deck.scale())
      expect shows(page.tab, strokes, nearby, pixel => F64(pixel.r) > 140.0 * light, pits: 1)
        == (words == said)
    }
  }
}

fn is_creak_shown(page: Mirror) -> Bool {
  has_words(page.tab, "creak!", creak_center(page.stage.structure), 1.8)
}

test "the bridge creaks from a strain of 27, until it collapses" with test_tabs {
  set_time_limit(180s)
  var page = Mirror(11)
  zoom_in(page.tab)
  expect not is_creak_shown(page)
  for (tick, strain, creaks) in [
    (16_410, 26, false), (16_485, 27, true), (18_645, 28, true), (18_660, 5, false),
  ] {
    page.run_to(tick)
    expect page.valley.strain().total() == strain and is_creak_shown(page) == creaks
  }
}

test "the piers are bright, and last year's bridge is faint" with test_tabs {
  tab = open_valley()
  valley = known_valley()
  (standing, ghost) = (Stage(valley).structure, Structure.of_ghost(valley.river.ghosts[0]))
  ghost_stones = List.filled_by(8, i => ghost.stone(189 - 4 * i))
  solid = brightness(tab, List.filled_by(8, i => standing.stone(35 - 4 * i)))
  faint = brightness(tab, ghost_stones)
  empty = brightness(tab, ghost_stones.map(at => at - Point(0.0, 200.0)))
  expect solid > faint + 20 and faint > empty + 10
}
