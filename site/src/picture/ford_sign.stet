// The sign at the ford. A goat that's passing goes in front of the board and behind the words. For
// one that stops there, the board slides up its post.
import ../rules/land { Bank, Spot }
import ../rules/river { River }
import ../rules/sum { deepest_wade }
import ../rules/valley { Valley }
import ./area { Area }
import ./chalk { Chalk, Color }
import ./layout
import ./lettering
import ./point { Point }
import ./pose { Pose }

// `lift` is how far the board has slid up, before scaling.
pub data FordSign { foot: Point, scale: F64, lift: F64 = 0.0 }

// It stands on the side where the bridge won't hide it, with its board as low as the goats allow.
pub fn FordSign.new(river: River, poses: [Pose]) -> FordSign {
  bank: Bank = if river.ford < river.bridge { :west } else { :east }
  spot = Spot { out: 160.0, along: land.along(river.ford) - 60.0 }
  var sign = FordSign { foot: layout.point_of(bank, spot), scale: layout.scale_at(spot.along) }
  while poses.any(pose => pose.gait != :walking and pose.area().overlaps(sign.board())) {
    sign.lift += 4.0
  }

  sign
}

// Slides `share` of the way to where the board should be.
pub fn FordSign.follow(edit self, river: River, poses: [Pose], share: F64) {
  goal = FordSign(river, poses)
  self = FordSign { ..goal, lift: @lift + (goal.lift - @lift) * share }
}

fn FordSign.middle(self) -> Point { @foot - Point(0.0, (78.0 + @lift) * @scale) }
fn FordSign.board(self) -> Area { Area.around(@middle(), Point(61.0, 31.0) * @scale) }

fn news(valley: Valley) -> (Text, Color) {
  match valley.time.water() {
    :frozen => ("frozen", :ice)
    :flood => ("flooded", :pink)
    :open => ("{valley.depth()} deep", if valley.depth() > deepest_wade { :pink } else { :blue })
  }
}

pub fn FordSign.draw_board(self, chalk: Chalk, valley: Valley) {
  (_, color) = news(valley)
  chalk.at(@middle(), () => {
    chalk.sketch("M0 {78.0 + @lift}L1 30", :orange, width: 3.0)
    chalk.solid("M-60 31L-61 -28L60 -30L61 29Z", color, tint: 0.08)
  }, scale: @scale)
}

pub fn FordSign.draw_words(self, chalk: Chalk, valley: Valley) {
  (words, color) = news(valley)
  chalk.at(@middle(), () => {
    lettering.write_over(chalk, "Free ford", Point(0.0, -6.0), :white, 1.1)
    lettering.write_over(chalk, words, Point(0.0, 20.0), color, 1.25)
  }, scale: @scale)
}
