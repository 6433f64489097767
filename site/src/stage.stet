// The canvas, and the loop that paints it.
import browser
import ./input
import ./pen { Pen }
import ./scene { paint }
import ./session
import ./vector { Vector }
import ./wording { describe_bubble }

pub view Nest() {
  <canvas
    id="nest"
    tabindex="0"
    role="img"
    aria-label="A foam nest of {session.current.board.letters.size} bubbles"
    on.pointerdown={input.press(event)}
    on.pointermove={input.move(event)}
    on.pointerup={input.release(event)}
    on.pointercancel={input.cancel(event)}
    on.keydown.enter.prevent={input.press_enter(event)}
    on.mount={await animate(element)}
  ></canvas>
  <ol class="bubbles sr-only" aria-label="Bubbles, oldest first">
    for bubble in 0..session.current.board.letters.size {
      <li>{describe_bubble(session.current.board, bubble)}</li>
    }
  </ol>
}

fn animate(canvas: HTMLCanvasElement) {
  pen = canvas.get_context("2d") else return
  var last_frame = await Window.next_frame()
  loop {
    // A frame can be slow, and would hold up a request that's listening for other tabs.
    if not input.is_waiting {
      seconds = if session.wants_stillness() { 0.0 } else { last_frame / 1000.0 }
      paint(pen, clear(canvas, pen), seconds)
    }

    now = await Window.next_frame()
    session.pass_time((now - last_frame) / 1000.0)
    last_frame = now
  }
}

// Gives the canvas one pixel for each of the screen's, and returns its size in the page's pixels.
fn clear(canvas: HTMLCanvasElement, pen: Pen) -> Vector {
  size = Vector(F64(canvas.client_width), F64(canvas.client_height))
  ratio = min(window.device_pixel_ratio, 2.0)
  (width, height) = ((size.x * ratio).to_int_clamped(), (size.y * ratio).to_int_clamped())
  if canvas.width != width { canvas.width = width }
  if canvas.height != height { canvas.height = height }
  pen.set_transform(ratio, 0, 0, ratio, 0, 0)
  pen.clear_rect(0, 0, size.x, size.y)
  pen.line_cap = :round
  pen.line_join = :round
  size
}
