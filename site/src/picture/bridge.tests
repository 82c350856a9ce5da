import ../rules/land
import ../rules/river { Reach }
import ./area { Area }
import ./margins
import ./structure { courses_for }
import ./trolls

test "a creak is beside any bridge, and clear of the trolls and their writing" (reach: Reach) {
  for tolls in 0..=24 {
    for lean in [-50.0, 0.0, 50.0] {
      courses = courses_for(tolls * (tolls + 1) / 2)
      standing = Structure { along: land.along(reach), courses, number: tolls, lean }
      center = creak_center(standing)
      word = Area.around(center, Point(lettering.width_of("creak!") / 2.0, 17.0) * 1.8)
      expect not (margins.areas + trolls.areas).any(theirs => word.overlaps(theirs))
      expect 0.0 < word.left and word.right < 1400.0 and 0.0 < word.top and word.bottom < 900.0
      for stone in 0..tolls * (tolls + 1) / 2 {
        expect not word.overlaps(Area.around(standing.stone(stone), Point(10.0, 5.0)))
      }

      ladders = Bank.all.map(it => standing.ladder_foot(it).toward(standing.deck_end(it), 0.5))
      expect ladders.any(middle => middle.distance_to(center) < 160.0)
    }
  }
}
