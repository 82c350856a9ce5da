import ../rules/reckoning { Plight, theories }

test "every theory can be written in the slate's alphabet, and fits its corner" (plight: Plight) {
  for theory in theories(plight) {
    expect lettering.lay_out(theory).size == theory.char_count()
    expect theory_lines(theory).size <= 4
  }
}

fn fits(lines: [Text], start: Point, room: Area) -> Bool {
  widest = lines.map(line => lettering.width_of(line)).max() else 0.0
  last = start + Point(widest * letter_size, line_height * F64(lines.size - 1))
  room.left < start.x and last.x < room.right and last.y + 7.0 * letter_size < room.bottom
}

test "whatever the trolls write is within the room that's kept for it" {
  for plight in Plight.all {
    for theory in theories(plight) { expect fits(theory_lines(theory), theory_start, areas[1]) }
  }

  for crossings in 0..=24 {
    // After a collapse, the day's goats include those on the bridge before.
    for today in 0..=crossings + 24 {
      takings = crossings * (crossings + 1) / 2
      night = Reckoning {
        time: Time { tick: 800 },
        crossings,
        takings,
        today,
        fallen: 0,
        has_collapsed: false,
        depth: 3,
        is_raining: false,
      }

      expect fits(night.sums(), sums_start, areas[0])
    }
  }
}
