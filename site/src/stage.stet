// The canvas, and the loop that paints it.
import browser
import ./backdrop { draw_backdrop, light_at }
import ./camera { Camera }
import ./draw_air { draw_way_in }
import ./draw_eggs { draw_egg, draw_jelly }
import ./draw_foam { draw_bubbles, draw_letters, draw_trace }
import ./draw_frog { draw_branch, draw_frog }
import ./input
import ./pen { Pen, placed }
import ./picture { Picture }
import ./session
import ./vector { Vector }

live resting = Picture.at_rest(session.current, session.chosen.trace, session.foreseen_eggs)

pub view Nest() {
  <canvas
    id="nest"
    tabindex="0"
    role="img"
    aria-label="A foam nest of {session.current.board.letters.size} bubbles"
    on.pointerdown={input.press(event)}
    on.pointermove={input.move(event)}
    on.pointerup={input.release(event)}
    on.pointercancel={input.cancel(event)}
    on.keydown.enter.prevent={input.submit()}
    on.mount={await animate(element)}
  ></canvas>
}

fn animate(canvas: HTMLCanvasElement) {
  pen = canvas.get_context("2d") else return
  loop {
    now = await Window.next_frame()
    paint(pen, clear(canvas, pen), now / 1000.0)
  }
}

// Gives the canvas one pixel for each of the screen's, and returns its size in the page's pixels.
fn clear(canvas: HTMLCanvasElement, pen: Pen) -> Vector {
  size = Vector(F64(canvas.client_width), F64(canvas.client_height))
  ratio = min(window.device_pixel_ratio, 2.0)
  (width, height) = ((size.x * ratio).to_int_clamped(), (size.y * ratio).to_int_clamped())
  if canvas.width != width { canvas.width = width }
  if canvas.height != height { canvas.height = height }
  pen.set_transform(ratio, 0, 0, ratio, 0, 0)
  pen.clear_rect(0, 0, size.x, size.y)
  pen.line_cap = :round
  pen.line_join = :round
  size
}

fn paint(pen: Pen, size: Vector, seconds: F64) {
  camera = Camera.framing(session.current.foam, size)
  picture = @resting
  light = light_at(picture.turn, 0.0)
  draw_backdrop(pen, size, light, seconds)
  placed(pen, camera.on_canvas(camera.perch), camera.scale, 0.0, () => {
    draw_branch(pen, light, seconds)
    draw_frog(pen, seconds, 0.0)
  })

  placed(pen, camera.on_canvas(Vector {}), camera.scale, 0.0, () => {
    draw_bubbles(pen, picture)
    draw_jelly(pen, picture)
    for i, egg in picture.eggs {
      if picture.is_at_risk(i) or input.inspected_egg == i {
        draw_way_in(pen, picture, egg, seconds)
      }
    }

    draw_trace(pen, picture)
    draw_letters(pen, picture)
    for egg in 0..picture.eggs.size { draw_egg(pen, picture, egg, seconds) }
  })
}
