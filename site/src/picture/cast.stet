// Draws the stones, the bridge and the goats, so that the nearer ones hide the further.
import ../rules/stones { GoatId, Stone, stone_count }
import ../rules/valley { Valley }
import ./bridge
import ./chalk { Chalk }
import ./goats
import ./stage { Stage }
import ./trolls
import ./water

pub fn draw(chalk: Chalk, valley: Valley, stage: Stage) {
  draw_pile(chalk, stage, valley.river.stones.bed)
  stage.ford_sign.draw_board(chalk, valley)

  herd = valley.goats.sorted_by(goat => stage.poses[goat.id].along)
  behind = herd.count(goat => stage.poses[goat.id].along < stage.structure.along)
  for goat in herd[..behind] { draw_goat(chalk, valley, stage, goat.id) }
  draw_bridge(chalk, valley, stage)
  for goat in herd[behind..] { draw_goat(chalk, valley, stage, goat.id) }
  draw_flying_stones(chalk, stage)
  stage.ford_sign.draw_words(chalk, valley)
}

fn draw_pile(chalk: Chalk, stage: Stage, pile: [Stone]) {
  for stone in pile {
    shown = stage.stone(stone)
    if shown.flown == 1.0 { bridge.draw_stone(chalk, stone, shown.at, shown.scale) }
  }
}

fn draw_flying_stones(chalk: Chalk, stage: Stage) {
  for stone in 1..=stone_count {
    shown = stage.stone(stone)
    if shown.flown < 1.0 {
      bridge.draw_stone(chalk, stone, shown.at, shown.scale, spin: 6.0 * shown.flown)
    }
  }
}

fn draw_goat(chalk: Chalk, valley: Valley, stage: Stage, id: GoatId) {
  goats.draw(chalk, id, stage.poses[id], valley.time.seconds())
  draw_pile(chalk, stage, valley.river.stones.mouths[id])
}

fn draw_bridge(chalk: Chalk, valley: Valley, stage: Stage) {
  draw_pile(chalk, stage, valley.river.stones.piers)
  bridge.draw_sign(chalk, stage.structure, valley.river, valley.time)
  bridge.draw_woodwork(chalk, stage.structure, :orange, 1.0)
  trolls.draw_under_bridge(chalk, stage.structure, valley.time)
  if stage.wreck is some(wreck) {
    middle = wreck.stood.point(0.0, 0.0)
    water.draw_splash(chalk, middle, 2.2 * wreck.stood.scale(), wreck.splash(valley.time))
  }
}
