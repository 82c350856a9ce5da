// The canvas.
import browser
import ./hand
import ./picture/layout
import ./picture/painter { Painter }
import ./visit

fn animate(canvas: HTMLCanvasElement) {
  var painter = Painter(canvas), last_frame = await Window.next_frame()
  loop {
    painter.paint(visit.valley, visit.stage, visit.watched, visit.followed)
    now = await Window.next_frame()

    // A hidden tab gets no frames, so a long gap counts as a short one.
    visit.pass_time(min(now - last_frame, 250.0) / 1000.0)
    last_frame = now
  }
}

// On a phone the slate is wider than the screen, so this scrolls to a point that's out of sight.
fn bring_into_view(x: F64) {
  frame = document.element("div.slate")
  (pixel, shown) = (x / layout.width * F64(frame.scroll_width), F64(frame.client_width))
  if not (0.15 * shown < pixel - frame.scroll_left < 0.85 * shown) {
    frame.scroll_left = pixel - shown / 2.0
  }
}

task show_the_middle {
  await next_draw()
  bring_into_view(layout.width / 2.0)
}

task show_the_goat {
  restart on visit.watched

  if visit.watched is some(goat) { bring_into_view(visit.stage.poses[goat].feet.x) }
}

pub view Slate() {
  <div class="slate">
    <canvas
      role="img"
      aria-label="The valley, drawn in chalk"
      class.can-draw={hand.hovered is some(:blank(_))}
      class.can-touch={hand.hovered is some(:goat(_) | :stone(_))}
      on.pointerdown={hand.press(event)}
      on.pointermove={hand.move(event)}
      on.pointerup={hand.lift(event)}
      on.pointercancel={hand.cancel(event)}
      on.mount={await animate(element)}
    ></canvas>
  </div>
}
