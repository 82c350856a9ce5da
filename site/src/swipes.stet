// Whether a swipe on the slate scrolls or draws. It scrolls wherever any of the slate or its
// buttons is cut off, so that a finger can get to them. A tap or a mouse's drag always draws.
import browser

var is_cut_off = false

// What the canvas tells the browser, which does the scrolling.
pub live touch_action: Literal = if @is_cut_off { "manipulation" } else { "none" }

// Whether a drag that starts with this press would scroll.
pub fn can_scroll(press: PointerEvent) -> Bool { (press.touch or press.pen) and @is_cut_off }

pub fn watch_fit() {
  ResizeObserver(_ => measure()).observe(document.element("main"))
  window.on_resize(_ => measure())
}

// On a phone the slate is wider than its frame, and on a short screen the buttons are below the
// bottom. That goes by the top of the page, so scrolling doesn't change it.
fn measure() {
  canvas = document.element("canvas").get_bounding_client_rect()
  frame = document.element("div.slate").get_bounding_client_rect()
  buttons = document.element("div.meddle").get_bounding_client_rect()
  @is_cut_off = canvas.width > frame.width
    or buttons.bottom + window.scroll_y > F64(document.element("html").client_height)
}
