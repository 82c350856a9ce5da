import test_tabs { css, wait }
import ../helpers { Mirror, color_near, on_screen, open_valley, touch }

test "the moon passes behind the toll" with test_tabs {
  set_time_limit(120s)
  tab = open_valley(seed: 28)
  tab.click("Gallop")
  wait(5s)
  tab.click("Pause")

  // The moon is a bright, bluish white. It's in the open here, and then level with "Toll 25".
  expect color_near(tab, Point(622.0, 70.0)).b > 100
  tab.click("Gallop")
  wait(250ms)
  tab.click("Pause")
  expect color_near(tab, Point(713.0, 58.0)).b < 100
}

test "nothing in the sky shows in front of a tall bridge's sign, by day or night" with test_tabs {
  set_time_limit(120s)
  var page = Mirror(28)
  for _ in 0..24 {
    page.gallop(1)

    // The clouds bring it down in the end.
    if page.valley.river.toll == 1 { break }
    bridge = page.stage.structure
    across = [-45.0, -22.0, 0.0, 22.0, 45.0].map(x => {
      bridge.point(0.0, bridge.height()) + Point(x, -100.0).turned(bridge.tilt()) * bridge.scale()
    })

    // A cloud goes there too, unless the touch would pick a goat.
    if page.stage.goat_near(across[2], 70.0) is none {
      touch(page.tab, across[2])
      page.valley.smudge_cloud(across[2].x / layout.width, across[2].y / layout.horizon)
    }

    // The sign is yellow on dark slate, while the moon, the stars and the clouds are a pale blue.
    for point in across {
      at = on_screen(page.tab, point)
      color = page.tab.color_at(css("canvas"), at.x, at.y)
      expect color.b < color.r or color.b < 65
    }
  }

  expect page.valley.river.ghosts.last()?.fell_to == :strain
    and page.valley.river.ghosts.any(it => it.year == 2 and it.crossings >= 20)
}
