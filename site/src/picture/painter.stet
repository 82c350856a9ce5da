// Puts the picture together on the canvas, back to front.
import browser
import ../rules/calendar { Season, Time }
import ../rules/meadow { Meadow }
import ../rules/river { Ghost }
import ../rules/stones { Stone }
import ../rules/valley { Valley }
import ../rules/weather { Weather }
import ./bridge
import ./callouts
import ./cast
import ./chalk { Chalk, chalk_for, grain, spare_canvas }
import ./clover
import ./epitaphs { Epitaph }
import ./layout { height, width }
import ./margins
import ./point { Point, progress }
import ./scenery
import ./sky
import ./stage { Stage }
import ./trolls
import ./watched { Watched }
import ./water

// The parts that seldom change are drawn once and kept.
data Backdrop {
  canvas: HTMLCanvasElement,
  season: Season,
  ghosts: Int,
  labels: List<Epitaph>,
  made_at: F64,
}

// All that can make one frame differ from the last. Everything else changes only with the time.
data Frame {
  time: Time,
  meadow: Meadow,
  weather: Weather,
  watched: Watched?,
  followed: Stone?,
  pixels: Int,
}

pub type Painter {
  canvas: HTMLCanvasElement,
  grain: CanvasPattern,
  backdrop: Backdrop? = none,
  // The backdrop before this one, which fades away.
  fading: Backdrop? = none,
  painted: Frame? = none,
}

pub fn Painter.new(canvas: HTMLCanvasElement) -> Painter { Painter { canvas, grain: grain() } }

// When the browser wipes the slate, it wipes all that's kept out of sight too. These get new
// canvases, since the old ones may not have been given back yet.
pub fn Painter.recover(edit self, valley: Valley) {
  (@grain, @painted) = (grain(), none)
  @backdrop = @backdrop?.redrawn(valley)
  @fading = @fading?.redrawn(valley)
}

const whole_slate = [Point(0.0, 0.0), Point(width, 0.0), Point(width, height), Point(0.0, height)]

pub fn Painter.paint(edit self, valley: Valley, stage: Stage, watched: Watched?, followed: Stone?) {
  @fit_to_screen()
  frame = Frame {
    time: valley.time,
    meadow: valley.meadow,
    weather: valley.weather,
    watched,
    followed,
    pixels: @canvas.width,
  }

  if frame == @painted { return }
  @painted = frame

  chalk = slate_chalk(@canvas)
  @paint_backdrop(chalk, valley)
  water.draw(chalk, valley)
  @paint_over_water(chalk, valley)
  sky.draw_sun(chalk, valley.time)
  sky.draw_moon_and_stars(chalk, valley.time)
  for patch in valley.meadow.patches { clover.draw(chalk, patch, valley.time.seconds()) }
  sky.draw_clouds(chalk, valley.weather.puffs, valley.time)
  cast.draw(chalk, valley, stage)
  water.draw_wave(chalk, valley)
  paint_night(chalk, valley.time)
  if valley.is_creaking() { bridge.draw_creak(chalk, stage.structure) }
  paint_reckoning(chalk, valley, stage)
  if followed is some(stone) { callouts.draw_tag(chalk, stone, stage.stone(stone).at) }
  if watched is some(Watched { goat, bubble }) {
    callouts.draw_thought(chalk, valley.goats[goat], stage.poses[goat], bubble.center)
  }

  @paint_grain(chalk)
}

fn paint_night(chalk: Chalk, time: Time) {
  if sky.darkness(time) == 0.0 { return }
  chalk.shade(whole_slate, :night, 0.42 * sky.darkness(time))
}

fn paint_reckoning(chalk: Chalk, valley: Valley, stage: Stage) {
  reckoning = valley.reckoning else return
  end_of_sums = margins.draw_sums(chalk, reckoning, valley.time)
  trolls.draw_at_night(chalk, :big, stage.structure, valley.time, end_of_sums)
  end_of_theory = margins.draw_theory(chalk, reckoning, valley.time)
  trolls.draw_at_night(chalk, :small, stage.structure, valley.time, end_of_theory)
}

// Chalk that works in the slate's own units, whatever the size of the canvas.
fn slate_chalk(canvas: HTMLCanvasElement) -> Chalk {
  chalk = chalk_for(canvas)
  chalk.pen.set_transform(F64(canvas.width) / width, 0, 0, F64(canvas.height) / height, 0, 0)
  chalk
}

fn Painter.fit_to_screen(edit self) {
  pixels = (F64(@canvas.client_width) * window.device_pixel_ratio).to_int_clamped(700, 2100)
  if pixels == @canvas.width { return }
  @canvas.width = pixels
  @canvas.height = (F64(pixels) * height / width).round().to_int_clamped()
  @backdrop = none
}

fn Painter.paint_backdrop(edit self, chalk: Chalk, valley: Valley) {
  if @backdrop?.season != valley.time.season() or @backdrop?.ghosts != valley.river.ghosts.size {
    @fading = @backdrop.take()
    @backdrop = new_backdrop(@canvas, valley)
  }

  backdrop = @backdrop else return
  chalk.pen.global_alpha = 1
  chalk.pen.draw_image(backdrop.canvas, 0, 0, width, height)

  faded = progress(valley.time.seconds(), backdrop.made_at, backdrop.made_at + 2.0)
  if @fading is some(earlier) and faded < 1.0 {
    chalk.pen.global_alpha = 1.0 - faded
    chalk.pen.draw_image(earlier.canvas, 0, 0, width, height)
  }
}

// These aren't on the backdrop's canvas, where the river would hide the low ones, and an old label
// would fade out on top of a new one.
fn Painter.paint_over_water(self, chalk: Chalk, valley: Valley) {
  bridge.draw_low_decks(chalk, valley.river.ghosts)
  backdrop = @backdrop else return
  for label in backdrop.labels { label.draw(chalk) }
}

fn new_backdrop(like: HTMLCanvasElement, valley: Valley) -> Backdrop {
  Backdrop {
    canvas: draw_backdrop(like, valley.time.season(), valley.river.ghosts),
    season: valley.time.season(),
    ghosts: valley.river.ghosts.size,
    labels: epitaphs.place(valley.river.ghosts, valley.river.ford),
    made_at: valley.time.seconds(),
  }
}

fn Backdrop.redrawn(self, valley: Valley) -> Backdrop {
  Backdrop { ..self, canvas: draw_backdrop(@canvas, @season, valley.river.ghosts[..@ghosts]) }
}

fn draw_backdrop(like: HTMLCanvasElement, season: Season, ghosts: [Ghost]) -> HTMLCanvasElement {
  canvas = spare_canvas(like.width, like.height)
  chalk = slate_chalk(canvas)
  chalk.shade(whole_slate, :slate, 1.0)
  scenery.draw(chalk, season)
  scenery.draw_dust(chalk)
  bridge.draw_ghosts(chalk, ghosts)
  canvas
}

// On a dense screen the grain is doubled, or it would be too fine to see.
fn Painter.paint_grain(self, chalk: Chalk) {
  coarseness = if @canvas.width > 1700 { 2 } else { 1 }
  chalk.pen.set_transform(coarseness, 0, 0, coarseness, 0, 0)
  chalk.pen.global_alpha = 1
  chalk.pen.fill_style = @grain
  chalk.pen.fill_rect(0, 0, @canvas.width, @canvas.height)
}
