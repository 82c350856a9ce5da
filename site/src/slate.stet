// The canvas.
import browser
import icons { Icon }
import ./hand
import ./picture/layout
import ./picture/painter { Painter }
import ./rules/land { Bank }
import ./swipes
import ./visit

// A browser whose graphics have restarted gives the canvas back blank.
var is_wiped = false

fn animate(canvas: HTMLCanvasElement) {
  canvas.on_contextrestored(_ => @is_wiped = true)
  var painter = Painter(canvas), last_frame = await Window.next_frame()
  loop {
    if replace(edit @is_wiped, false) { painter.recover(visit.valley) }
    painter.paint(visit.valley, visit.stage, visit.watched, visit.followed)
    now = await Window.next_frame()

    // A hidden tab gets no frames, so a long gap counts as a short one.
    visit.pass_time(min(now - last_frame, 250.0) / 1000.0)
    last_frame = now
  }
}

// On a phone the slate is wider than the screen, so this scrolls to a point that's out of sight.
fn bring_into_view(x: F64) {
  frame = document.element("div.slate")
  (pixel, shown) = (x / layout.width * F64(frame.scroll_width), F64(frame.client_width))
  if not (0.15 * shown < pixel - frame.scroll_left < 0.85 * shown) {
    frame.scroll_left = pixel - shown / 2.0
  }
}

task show_the_middle {
  await next_draw()
  bring_into_view(layout.width / 2.0)
}

task show_the_goat {
  restart on visit.watched_goat

  if visit.watched_goat is some(goat) { bring_into_view(visit.stage.poses[goat].feet.x) }
}

// The sides on which some of the slate is out of sight.
var hidden_sides: List<Bank> = []

fn find_hidden_sides() {
  frame = document.element("div.slate")
  (west, both) = (frame.scroll_left, F64(frame.scroll_width - frame.client_width))

  // Widths are rounded to whole pixels, and a scroll isn't.
  @hidden_sides = Bank.all.filter(side => (if side == :west { west } else { both - west }) > 1.0)
}

fn scroll_toward(side: Bank) {
  frame = document.element("div.slate")
  frame.scroll_left += layout.side(side) * 0.5 * F64(frame.client_width)
}

pub view Slate() {
  // This takes the focus from a mark that goes, so that Tab finds the other.
  <div class="marked" tabindex="-1" on.mount={swipes.watch_fit()}>
    for side in @hidden_sides {
      <button
        class="mark mark-{side.name}"
        aria-label="Scroll {side.name}"
        on.click={scroll_toward(side)}
      >
        <Icon name={if side == :west { icons.chevron_left } else { icons.chevron_right }}/>
      </button>
    }
    <Canvas/>
  </div>
}

view Canvas() {
  <div
    class="slate"
    on.scroll={find_hidden_sides()}
    on.mount={ResizeObserver(_ => find_hidden_sides()).observe(element)}
  >
    <canvas
      role="img"
      aria-label="The valley, drawn in chalk"
      style.touch-action={swipes.touch_action}
      class.can-draw={hand.hovered is some(:blank(_))}
      class.can-touch={hand.hovered is some(:goat(_) | :stone(_))}
      on.pointerdown={hand.press(event)}
      on.pointermove={hand.move(event)}
      on.pointerup={hand.lift(event)}
      on.pointercancel={hand.cancel(event)}
      on.mount={await animate(element)}
    ></canvas>
  </div>
}
