// What a finger or a mouse does on the slate. There are no tools to choose: a stroke that starts in
// the sky smudges clouds, and one that starts on a bank sketches clover.
import ./picture/layout
import ./picture/point { Point }
import ./picture/target { Medium, Target, medium_at, plot_near, target_at }
import ./swipes
import ./visit

// How far apart a stroke leaves its marks.
const spacing = 55.0

// A press does nothing until it has turned out to be a tap or a drag, and not a swipe.
data Stroke {
  // What it came down on, which may have walked off by the time it's lifted.
  target: Target,
  medium: Medium?,
  last: Point,
  can_scroll: Bool,
  has_moved: Bool = false,
}

// Each pointer that's down has its own stroke.
var strokes = Map<Int, Stroke>()
var hovering: Point? = none

pub live hovered = if @hovering is some(at) { target_at(visit.stage, at) } else { none }

fn point_of(event: PointerEvent) -> Point { Point(event.x, event.y) * (layout.width / event.width) }

pub fn press(event: PointerEvent) {
  if event.button != 0 { return }
  at = point_of(event)
  touched = target_at(visit.stage, at) else return
  @strokes[event.id] = Stroke {
    target: touched,
    medium: medium_at(at),
    last: at,
    can_scroll: swipes.can_scroll(event),
  }
}

pub fn move(event: PointerEvent) {
  at = point_of(event)
  @hovering = at
  var stroke = @strokes.get(event.id) else return

  // The browser reports the first move of a swipe before it takes over, and that can be a long one.
  while stroke.last.distance_to(at) >= spacing {
    if not stroke.has_moved and not stroke.can_scroll { mark(stroke) }
    stroke.last = stroke.last.toward(at, spacing / stroke.last.distance_to(at))
    stroke.has_moved = true
    if not stroke.can_scroll { mark(stroke) }
  }

  @strokes[event.id] = stroke
}

pub fn lift(event: PointerEvent) {
  stroke = @strokes.swap_remove(event.id) else return
  if stroke.has_moved { return }
  match stroke.target {
    :goat(goat) => visit.toggle_watching(goat)
    :stone(stone) => visit.toggle_following(stone)
    :blank(_) => mark(stroke)
  }
}

pub fn cancel(event: PointerEvent) { _ = @strokes.swap_remove(event.id) }

// A stroke that strays out of its own part of the slate leaves nothing there.
fn mark(stroke: Stroke) {
  medium = stroke.medium else return
  if medium_at(stroke.last) != medium { return }
  match medium {
    :cloud => visit.smudge_cloud(stroke.last.x / layout.width, stroke.last.y / layout.horizon)
    :clover => if plot_near(stroke.last) is some((bank, spot)) { visit.sketch_clover(bank, spot) }
  }
}
