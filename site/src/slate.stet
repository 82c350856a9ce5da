// The canvas.
import browser
import ./picture/layout
import ./picture/painter { Painter }
import ./picture/point { Point }
import ./visit

fn animate(canvas: HTMLCanvasElement) {
  var painter = Painter(canvas), last_frame = await Window.next_frame()
  loop {
    painter.paint(visit.valley, visit.stage, visit.watched)
    now = await Window.next_frame()

    // A hidden tab gets no frames, so a long gap counts as a short one.
    visit.pass_time(min(now - last_frame, 250.0) / 1000.0)
    last_frame = now
  }
}

fn point_of(event: PointerEvent) -> Point { Point(event.x, event.y) * (layout.width / event.width) }

pub view Slate() {
  <div class="slate">
    <canvas
      role="img"
      aria-label="The valley, drawn in chalk"
      on.pointerdown={
        if visit.stage.goat_at(point_of(event)) is some(id) { visit.toggle_watching(id) }
      }
      on.mount={await animate(element)}
    ></canvas>
  </div>
}
