// Draws the stones, the bridge and the goats, so that the nearer ones hide the further.
import ../rules/land
import ../rules/stones { GoatId, Stone, stone_count }
import ../rules/sum { deepest_wade }
import ../rules/valley { Valley }
import ./bridge
import ./chalk { Chalk, Color }
import ./goats
import ./layout
import ./lettering
import ./point { Point }
import ./stage { Stage }
import ./trolls

pub fn draw(chalk: Chalk, valley: Valley, stage: Stage) {
  draw_pile(chalk, stage, valley.river.stones.bed)
  draw_ford_sign(chalk, valley)

  herd = valley.goats.sorted_by(goat => goat.spot.along)
  behind = herd.count(goat => goat.spot.along < stage.structure.along)
  for goat in herd[..behind] { draw_goat(chalk, valley, stage, goat.id) }
  draw_bridge(chalk, valley, stage)
  for goat in herd[behind..] { draw_goat(chalk, valley, stage, goat.id) }
  draw_flying_stones(chalk, stage)
}

fn draw_pile(chalk: Chalk, stage: Stage, pile: [Stone]) {
  for stone in pile {
    shown = stage.stone(stone)
    if shown.flown == 1.0 { bridge.draw_stone(chalk, stone, shown.at, shown.scale) }
  }
}

fn draw_flying_stones(chalk: Chalk, stage: Stage) {
  for stone in 1..=stone_count {
    shown = stage.stone(stone)
    if shown.flown < 1.0 {
      bridge.draw_stone(chalk, stone, shown.at, shown.scale, spin: 6.0 * shown.flown)
    }
  }
}

fn draw_goat(chalk: Chalk, valley: Valley, stage: Stage, id: GoatId) {
  goats.draw(chalk, id, stage.poses[id], valley.time.seconds())
  draw_pile(chalk, stage, valley.river.stones.mouths[id])
}

fn draw_bridge(chalk: Chalk, valley: Valley, stage: Stage) {
  draw_pile(chalk, stage, valley.river.stones.piers)
  bridge.draw_sign(chalk, stage.structure, valley.river.toll)
  bridge.draw_woodwork(chalk, stage.structure, :orange, 1.0)
  trolls.draw_under_bridge(chalk, stage.structure, valley.time)
}

// The sign stands on the side where the bridge won't hide it.
fn draw_ford_sign(chalk: Chalk, valley: Valley) {
  bank: land.Bank = if valley.river.ford < valley.river.bridge { :west } else { :east }
  spot = land.Spot { out: 160.0, along: land.along(valley.river.ford) - 60.0 }
  (words, color): (Text, Color) = match valley.time.water() {
    :frozen => ("frozen", :ice)
    :flood => ("flooded", :pink)
    :open => ("{valley.depth()} deep", if valley.depth() > deepest_wade { :pink } else { :blue })
  }

  chalk.at(layout.point_of(bank, spot), () => {
    chalk.sketch("M0 0L1 -48", :orange, width: 3.0)
    chalk.solid("M-60 -47L-61 -106L60 -108L61 -49Z", color, tint: 0.08)
    lettering.write_centered(chalk, "Free ford", Point(0.0, -84.0), :white, size: 1.1)
    lettering.write_centered(chalk, words, Point(0.0, -58.0), color, size: 1.25)
  }, scale: layout.scale_at(spot.along))
}
