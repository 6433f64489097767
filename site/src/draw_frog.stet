// Draws the frog and the branch that holds her nest. The origin is where she sits on it.
import browser
import ./backdrop { Light }
import ./color { Color }
import ./pen { Pen, fill_circle, fill_oval, placed, stroke_line, stroke_path }
import ./vector { Vector }

const skin = "#72cf45"
const shaded_skin = "#52ad36"
const toes = "#ff9436"

// Each leaf has the place of its stalk, its angle and its size.
const leaves = [
  (Vector(-330.0, -52.0), 2.05, 3.1),
  (Vector(10.0, 6.0), 1.2, 2.9),
  (Vector(-200.0, -42.0), 1.65, 3.6),
  (Vector(-390.0, -52.0), 2.6, 1.3),
  (Vector(130.0, 18.0), 0.95, 1.5),
  (Vector(120.0, 10.0), -0.85, 1.05),
  (Vector(300.0, 18.0), -0.6, 1.3),
  (Vector(380.0, 24.0), 1.3, 1.7),
]

pub fn draw_branch(pen: Pen, light: Light, seconds: F64) {
  for i, (stalk, angle, size) in leaves {
    green = Color(if i % 2 == 0 { 0x2f8f4e } else { 0x44a352 })
      .toward(light.trees, 0.2 + 0.35 * light.darkness)
    sway = (seconds * 0.8 + F64(i) * 1.7).sin() * 0.04 / size
    placed(pen, stalk, size, angle + sway, () => draw_leaf(pen, green))
  }

  pen.begin_path()
  pen.move_to(-400, -54)
  pen.bezier_curve_to(-220, -72, -130, -22, 0, -4)
  pen.bezier_curve_to(300, 30, 700, -40, 4000, -200)
  pen.line_to(4000, -60)
  pen.bezier_curve_to(700, 20, 300, 64, 0, 21)
  pen.bezier_curve_to(-130, 0, -220, -56, -400, -49)
  pen.fill_style = Color(0x6b452c).toward(light.trees, 0.15 + 0.35 * light.darkness).css()
  pen.fill()
}

// The leaf is 100 long, and points right.
fn draw_leaf(pen: Pen, green: Color) {
  vein = green.toward(Color(0xe0ffc0), 0.22).css()
  for side in [-1.0, 1.0] {
    pen.begin_path()
    pen.move_to(0, 0)
    pen.bezier_curve_to(14, 32.0 * side, 66, 26.0 * side, 100, 0)
    pen.fill_style = green.toward(Color(0x06281c), 0.1 + 0.1 * side).css()
    pen.fill()
    for along in [8.0, 24.0, 40.0, 56.0] {
      stroke_line(
        pen,
        [Vector(along, 0.0), Vector(along + 17.0, (19.0 - along * 0.13) * side)],
        0.5,
        vein,
      )
    }
  }

  stroke_line(pen, [Vector {}, Vector(95.0, 0.0)], 1.0, vein)
}

// `effort` runs from 0, when she rests, to 1, when she's beating the foam with her hind leg.
pub fn draw_frog(pen: Pen, seconds: F64, effort: F64) {
  beat = Vector.at_angle(seconds * 24.0) * effort
  draw_leg(pen, Vector(20.0, -12.0), Vector(47.0, -30.0), Vector(41.0, 5.0))
  draw_leg(
    pen,
    Vector(-20.0, -12.0),
    Vector(-52.0, -28.0) + beat * 7.0,
    Vector(-58.0, 14.0) + beat * 15.0,
  )

  placed(pen, Vector(0.0, beat.y * 1.5), 1.0, -0.08 - 0.12 * effort, () => {
    fill_oval(pen, Vector(0.0, -24.0), Vector(29.0, 28.0), skin)
    fill_oval(pen, Vector(0.0, -19.0), Vector(18.0 + (seconds * 2.4).sin(), 21.0), "#f3f5c4")
    for side in [-1.0, 1.0] {
      hand = Vector(14.0 * side, 4.0)
      stroke_line(
        pen,
        [Vector(23.0 * side, -32.0), Vector(25.0 * side, -13.0), hand],
        8.0,
        shaded_skin,
      )
      draw_toes(pen, hand)
    }

    draw_head(pen, is_blinking: seconds.floor_mod(4.3) > 4.15)
  })
}

fn draw_leg(pen: Pen, hip: Vector, knee: Vector, foot: Vector) {
  stroke_line(pen, [hip, knee], 17.0, shaded_skin)
  stroke_line(pen, [knee, foot], 10.0, shaded_skin)
  draw_toes(pen, foot)
}

fn draw_toes(pen: Pen, foot: Vector) {
  for angle in [0.7, 1.57, 2.44] {
    tip = foot + Vector.at_angle(angle) * 11.0
    stroke_line(pen, [foot, tip], 3.5, toes)
    fill_circle(pen, tip, 3.3, toes)
  }
}

fn draw_head(pen: Pen, is_blinking: Bool = false) {
  fill_oval(pen, Vector(0.0, -51.0), Vector(35.0, 21.0), skin)
  for side in [-1.0, 1.0] {
    eye = Vector(21.0 * side, -68.0)
    fill_circle(pen, eye, 14.0, skin)
    fill_circle(pen, Vector(4.0 * side, -55.0), 1.2, "#2c6a22")
    if is_blinking {
      stroke_line(pen, [eye - Vector(9.0, 0.0), eye + Vector(9.0, 0.0)], 2.0, "#2c6a22")
    } else {
      fill_circle(pen, eye, 11.0, "#f0482a")
      fill_oval(pen, eye + Vector(-1.5, 1.0), Vector(4.2, 7.8), "#1c1414")
      fill_circle(pen, eye + Vector(-4.0, -4.0), 2.6, "#fff")
    }
  }

  pen.begin_path()
  pen.move_to(-23, -48)
  pen.quadratic_curve_to(0, -35, 23, -48)
  stroke_path(pen, 2.0, "#2c6a22")
}
