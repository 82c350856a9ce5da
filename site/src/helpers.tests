// What the page tests share.
import test_tabs { BrowserTab, TestColor, css, open_blank_tab, wait }
import ./picture/point { Point }
import ./picture/stage { Stage }
import ./picture/watched { Watched }
import ./rules/fixtures { known_valley }
import ./rules/stones { GoatId }
import ./rules/valley { Valley }

// Opens a known valley. Asking for reduced motion has it start paused.
pub fn open_valley(
  seed: Int = 2,
  width: Int = 1440,
  height: Int = 900,
  has_touch_screen: Bool = false,
) -> BrowserTab {
  tab = open_blank_tab()
  if has_touch_screen { tab.add_touch_screen() }
  tab.set_reduced_motion(true)
  tab.set_frame_rate(4)
  tab.resize(width, height)
  tab.visit("/?valley={seed}")
  wait(500ms)
  tab
}

// Only the middle of the slate shows at first.
pub fn open_phone(seed: Int = 2) -> BrowserTab {
  open_valley(seed: seed, width: 390, height: 800, has_touch_screen: true)
}

// A paused tab, with a valley, a stage and a bubble of our own that keep pace with it.
pub data Mirror { tab: BrowserTab, valley: Valley, stage: Stage, watched: Watched? = none }

pub fn Mirror.new(seed: Int) -> Mirror {
  valley = known_valley(seed: seed)
  Mirror { tab: open_valley(seed: seed), valley, stage: Stage(valley) }
}

pub fn Mirror.watch(edit self, goat: GoatId) {
  @tab.click(@valley.goats[goat].name())
  @watched = Watched(goat, @stage)
}

pub fn Mirror.bubble(self) -> Point {
  @watched?.bubble.center else panic("no goat is being watched")
}

// A frame is 15 ticks at an amble, and 150 at a gallop.
pub fn Mirror.amble(edit self, frames: Int) { @run("1", frames, 15) }
pub fn Mirror.gallop(edit self, frames: Int) { @run("3", frames, 150) }

// Plays a paused tab for exactly one tick.
pub fn play_one_tick(tab: BrowserTab) {
  tab.set_frame_rate(60)
  wait(500ms)
  tab.click("Play")
  wait(17ms)
  tab.click("Pause")
  tab.set_frame_rate(4)
}

pub fn Mirror.tick(edit self) {
  play_one_tick(@tab)
  @keep_pace(1)
}

// Goes on to the first frame that's at or after a tick.
pub fn Mirror.run_to(edit self, tick: Int) {
  @gallop((tick - @valley.time.tick) / 150)
  @amble((tick - @valley.time.tick).ceil_div(15))
}

fn Mirror.run(edit self, key: Str, frames: Int, ticks: Int) {
  @tab.press(key)
  wait(250ms * frames)
  @tab.press("p")
  for _ in 0..frames { @keep_pace(ticks) }
}

fn Mirror.keep_pace(edit self, ticks: Int) {
  for _ in 0..ticks { @valley.step() }
  @stage.follow(@valley)
  if edit @watched is some(shown) { shown.follow(@stage, ticks) }
}

pub fn text_of(tab: BrowserTab, selector: Str) -> Text { tab.texts(css(selector)).join("|") }

// The tufts of clover on the west bank and the east, as the notes give them.
pub fn clover(tab: BrowserTab) -> Text { text_of(tab, ".clover dd") }

pub fn on_screen(tab: BrowserTab, point: Point) -> Point {
  point * (tab.bounding_box(css("canvas")).width / 1400.0)
}

pub fn move_to(tab: BrowserTab, point: Point) {
  pixel = on_screen(tab, point)
  tab.point_at(css("canvas"), pixel.x, pixel.y)
}

pub fn touch(tab: BrowserTab, point: Point) {
  move_to(tab, point)
  tab.pointer_down()
  tab.pointer_up()
}

// Drags the mouse from one point of the slate to another.
pub fn stroke(tab: BrowserTab, from: Point, to: Point) {
  move_to(tab, from)
  tab.pointer_down()
  move_to(tab, to)
  tab.pointer_up()
}

// Drags a finger instead, and returns how many pixels that scrolled the slate by.
pub fn swipe(tab: BrowserTab, from: Point, to: Point) -> Point {
  (start, end) = (on_screen(tab, from), on_screen(tab, to))
  tab.finger_down(css("canvas"), start.x, start.y)
  before = tab.bounding_box(css("canvas"))
  tab.finger_move(css("canvas"), end.x, end.y)
  tab.finger_up()
  after = tab.bounding_box(css("canvas"))
  Point(after.x - before.x, after.y - before.y)
}

// The average color of a small square of the slate, which evens out the grain.
pub fn color_near(tab: BrowserTab, point: Point) -> TestColor {
  wait(250ms)
  pixel = on_screen(tab, point)
  colors = List.filled_by(9, i => {
    tab.color_at(css("canvas"), pixel.x + F64(i % 3 - 1), pixel.y + F64(i / 3 - 1))
  })

  TestColor {
    r: colors.sum(it => it.r) / 9,
    g: colors.sum(it => it.g) / 9,
    b: colors.sum(it => it.b) / 9,
  }
}
