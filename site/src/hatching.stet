// Draws the end of a game, when each living egg lets a tadpole fall into the pond.
import browser
import math { pi, tau }
import ./camera { Camera, pond_depth }
import ./color { Color }
import ./draw_eggs { draw_tadpole }
import ./game { Game }
import ./names { EggName }
import ./pen { Pen, placed, stroke_path }
import ./playback { fall_time, hatches_at, progress }
import ./vector { Vector }

pub fn draw_tadpoles(
  pen: Pen,
  position: Game,
  camera: Camera,
  size: Vector,
  since_turn: F64,
  seconds: F64,
) {
  for egg in 0..position.eggs.size {
    hatched = hatches_at(position, egg) else continue
    if since_turn < hatched { continue }
    (home, color) = (home_of(egg, size), EggName.all[egg].color)
    fallen = progress(since_turn, hatched, hatched + fall_time)
    (swimming, heading) = swim(home, seconds * 0.8 + F64(egg) * 2.1)
    if fallen < 1.0 {
      start = camera.on_canvas(position.foam.eggs[egg])
      place = Vector(
        start.toward(swimming, fallen).x,
        start.toward(swimming, fallen * (2.0 * fallen - 1.0)).y,
      )
      placed(
        pen,
        place,
        1.3,
        pi * (fallen - 0.5),
        () => draw_tadpole(pen, 1.0, seconds * 20.0, color: color),
      )
    } else {
      draw_splash(
        pen,
        swimming,
        progress(since_turn, hatched + fall_time, hatched + fall_time + 1.0),
      )
      placed(pen, swimming, 1.3, heading, () => draw_tadpole(pen, 1.0, seconds * 9.0, color: color))
    }
  }
}

// The middle of the patch of pond that this egg's tadpole swims in.
fn home_of(egg: Int, size: Vector) -> Vector {
  across = (F64(egg) - 2.5) * min(size.x / 7.5, 95.0)
  Vector(size.x / 2.0 + across, size.y - pond_depth * (if egg % 2 == 0 { 0.7 } else { 0.33 }))
}

// A place on an oval round `home`, and the angle at which a tadpole passes it.
fn swim(home: Vector, phase: F64) -> (Vector, F64) {
  (
    home + Vector(34.0 * phase.cos(), 14.0 * phase.sin()),
    (14.0 * phase.cos()).atan2(-34.0 * phase.sin()),
  )
}

fn draw_splash(pen: Pen, center: Vector, share: F64) {
  for radius in [40.0 * share, 70.0 * share] {
    pen.begin_path()
    pen.ellipse(center.x, center.y, radius, radius * 0.3, 0, 0, tau)
    stroke_path(pen, 2.0, Color(0xffffff).css(0.7 * (1.0 - share)))
  }
}
