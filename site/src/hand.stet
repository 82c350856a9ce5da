// What a finger or a mouse does on the slate. There are no tools to choose: a stroke that starts in
// the sky smudges clouds, and one that starts on a bank sketches clover.
import ./picture/layout
import ./picture/point { Point }
import ./picture/target { Medium, medium_at, plot_near, target_at }
import ./visit

// How far apart a stroke leaves its marks.
const spacing = 55.0

// A stroke leaves nothing until it moves or ends, since a finger may turn out to be scrolling.
data Stroke { medium: Medium, last: Point, has_marked: Bool = false }

// Each pointer that's down has its own stroke.
var strokes = Map<Int, Stroke>()
var hovering: Point? = none

pub live hovered = if @hovering is some(at) { target_at(visit.stage, at) } else { none }

fn point_of(event: PointerEvent) -> Point { Point(event.x, event.y) * (layout.width / event.width) }

pub fn press(event: PointerEvent) {
  if event.button != 0 { return }
  touched = target_at(visit.stage, point_of(event)) else return
  match touched {
    :goat(goat) => visit.toggle_watching(goat)
    :stone(stone) => visit.toggle_following(stone)
    :blank(medium) => @strokes[event.id] = Stroke { medium, last: point_of(event) }
  }
}

pub fn move(event: PointerEvent) {
  at = point_of(event)
  @hovering = at
  var stroke = @strokes.get(event.id) else return
  while stroke.last.distance_to(at) >= spacing {
    if not stroke.has_marked { mark(stroke) }
    stroke.last = stroke.last.toward(at, spacing / stroke.last.distance_to(at))
    stroke.has_marked = true
    mark(stroke)
  }

  @strokes[event.id] = stroke
}

pub fn lift(event: PointerEvent) {
  stroke = @strokes.swap_remove(event.id) else return
  if not stroke.has_marked { mark(stroke) }
}

pub fn cancel(event: PointerEvent) { _ = @strokes.swap_remove(event.id) }

// A stroke that strays out of its own part of the slate leaves nothing there.
fn mark(stroke: Stroke) {
  if medium_at(stroke.last) != stroke.medium { return }
  match stroke.medium {
    :cloud => visit.smudge_cloud(stroke.last.x / layout.width, stroke.last.y / layout.horizon)
    :clover => if plot_near(stroke.last) is some((bank, spot)) { visit.sketch_clover(bank, spot) }
  }
}
