import test_tabs
import ../helpers { open_valley }
import ../rules/fixtures { duchess, known_valley }
import ./pixels { brightness }

test "the stones in the ford and in a mouth are drawn" with test_tabs {
  tab = open_valley()
  valley = known_valley()
  stage = Stage(valley)
  for pile in [valley.river.stones.bed[247..], valley.river.stones.mouths[duchess][..]] {
    expect brightness(tab, pile.map(stone => stage.stone(stone).at)) > 90
  }
}
