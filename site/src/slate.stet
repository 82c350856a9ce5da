// The canvas.
import browser
import ./hand
import ./picture/painter { Painter }
import ./visit

fn animate(canvas: HTMLCanvasElement) {
  var painter = Painter(canvas), last_frame = await Window.next_frame()
  loop {
    painter.paint(visit.valley, visit.stage, visit.watched, visit.followed)
    now = await Window.next_frame()

    // A hidden tab gets no frames, so a long gap counts as a short one.
    visit.pass_time(min(now - last_frame, 250.0) / 1000.0)
    last_frame = now
  }
}

// On a phone the slate is wider than the screen.
fn scroll_to_middle(frame: HTMLElement) {
  frame.scroll_left = (frame.scroll_width - frame.client_width) / 2
}

pub view Slate() {
  <div class="slate" on.mount={scroll_to_middle(element)}>
    <canvas
      role="img"
      aria-label="The valley, drawn in chalk"
      class.can-draw={hand.hovered is some(:blank(_))}
      class.can-touch={hand.hovered is some(:goat(_) | :stone(_))}
      on.pointerdown={hand.press(event)}
      on.pointermove={hand.move(event)}
      on.pointerup={hand.lift(event)}
      on.pointercancel={hand.cancel(event)}
      on.mount={await animate(element)}
    ></canvas>
  </div>
}
