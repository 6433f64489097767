// Draws the sky, the forest and the pond, in the canvas's pixels.
import browser
import math { tau }
import ./camera { pond_depth }
import ./color { Color }
import ./pen { Pen, fill_circle, fill_glow, fill_oval, stroke_line }
import ./vector { Vector }
import ./weather { Hour, hour_of }

// `sun` is a share of the canvas's size. At night it's the moon.
pub data Light { sky: Color, haze: Color, trees: Color, glow: Color, sun: Vector, darkness: F64 }
Light is vector

fn light_of(hour: Hour) -> Light {
  (sky, haze, trees, glow, sun, darkness) = match hour {
    :dawn => (0x3c68ad, 0xffd0b8, 0x0d4d55, 0xfff0cf, Vector(0.11, 0.47), 0.0)
    :noon => (0x1f86ad, 0xf4efb0, 0x1c6a44, 0xfffbe0, Vector(0.13, 0.27), 0.0)
    :dusk => (0x352c63, 0xf58a5b, 0x232f45, 0xffc98a, Vector(0.89, 0.48), 0.35)
    :night => (0x070f2b, 0x24507a, 0x071c29, 0xdfeaff, Vector(0.12, 0.3), 1.0)
  }

  Light {
    sky: Color(sky),
    haze: Color(haze),
    trees: Color(trees),
    glow: Color(glow),
    sun,
    darkness,
  }
}

// The light when `share` of the time from this turn to the next has passed.
pub fn light_at(turn: Int, share: F64) -> Light {
  light_of(hour_of(turn)) * (1.0 - share) + light_of(hour_of(turn + 1)) * share
}

pub fn draw_backdrop(pen: Pen, size: Vector, light: Light, seconds: F64) {
  shore = size.y - pond_depth
  fill_band(pen, size.x, 0.0, shore * 0.85, light.sky, light.haze)
  draw_stars(pen, size, light)
  sun = Vector(light.sun.x * size.x, light.sun.y * size.y)
  fill_glow(pen, sun, 190.0, light.glow, 0.55 - 0.3 * light.darkness)
  fill_circle(pen, sun, min(30.0, size.x / 30.0), light.glow.css())
  for row in 0..3 { draw_treetops(pen, size.x, shore, row, light) }
  draw_pond(pen, size, light, seconds)
  draw_fireflies(pen, size, light, seconds)
}

// A number from 0 to 1 that looks random, but is the same in every frame.
pub fn scatter(index: Int, salt: F64) -> F64 {
  ((F64(index) * 12.9898 + salt * 78.233).sin() * 43758.5453).floor_mod(1.0)
}

fn fill_band(pen: Pen, width: F64, top: F64, bottom: F64, above: Color, below: Color) {
  blend = pen.create_linear_gradient(0, top, 0, bottom)
  blend.add_color_stop(0, above.css())
  blend.add_color_stop(1, below.css())
  pen.fill_style = blend
  pen.fill_rect(0, top, width, bottom - top)
}

fn draw_stars(pen: Pen, size: Vector, light: Light) {
  if light.darkness == 0.0 { return }
  for i in 0..60 {
    place = Vector(scatter(i, 1.0) * size.x, scatter(i, 2.0) * size.y * 0.5)
    fill_circle(pen, place, 0.5 + scatter(i, 3.0), light.glow.css(light.darkness * 0.8))
  }
}

// The rows further back are taller, and paler with haze.
fn draw_treetops(pen: Pen, width: F64, shore: F64, row: Int, light: Light) {
  color = light.haze.toward(light.trees, 0.38 + 0.29 * F64(row)).css()
  top = shore * (0.7 + 0.11 * F64(row))
  for i in 0..=(width / 42.0).to_int_clamped() + 1 {
    swell = (F64(i) * 0.55 + F64(row) * 2.0).sin() * 18.0
    center = Vector(F64(i) * 42.0, top + swell + 16.0 * scatter(i, F64(row)))
    fill_circle(pen, center, 32.0 + 20.0 * scatter(i, F64(row) + 5.0), color)
  }

  pen.fill_rect(0, top, width, shore - top)
}

fn draw_pond(pen: Pen, size: Vector, light: Light, seconds: F64) {
  shore = size.y - pond_depth
  fill_band(pen, size.x, shore, size.y, Color(0x1f7580).toward(light.haze, 0.3), Color(0x0a2f3a))
  for i in 0..22 {
    start = Vector(
      scatter(i, 7.0) * size.x + (seconds * 0.4 + F64(i)).sin() * 12.0,
      shore + 5.0 + scatter(i, 8.0) * 60.0,
    )
    stroke_line(
      pen,
      [start, start + Vector(20.0 + 50.0 * scatter(i, 9.0), 0.0)],
      1.5,
      light.glow.css(0.16),
    )
  }

  // The lily pads keep to either side of the word tray.
  for (across, down, width) in [
    (-400.0, 44.0, 50.0), (-345.0, 100.0, 36.0), (385.0, 86.0, 58.0), (330.0, 26.0, 30.0),
    (-620.0, 90.0, 60.0), (610.0, 40.0, 44.0),
  ] {
    bob = (seconds * 0.9 + across).sin() * 1.5

    // Any angles would do, so long as the notches don't all face one way. The widths all differ.
    notch_angle = width
    draw_lily_pad(pen, Vector(size.x / 2.0 + across, shore + down + bob), width, notch_angle, light)
  }
}

// The rim starts at `notch_angle`, and stops short of a full turn, which leaves the notch.
fn draw_lily_pad(pen: Pen, center: Vector, width: F64, notch_angle: F64, light: Light) {
  fill_oval(pen, center + Vector(0.0, 4.0), Vector(width, width * 0.3), "#03181e50")
  pen.begin_path()
  pen.move_to(center.x, center.y)
  pen.ellipse(center.x, center.y, width, width * 0.3, 0, notch_angle, notch_angle + tau - 0.45)
  pen.fill_style = Color(0x58b060).toward(light.trees, 0.3 + 0.3 * light.darkness).css()
  pen.fill()
}

fn draw_fireflies(pen: Pen, size: Vector, light: Light, seconds: F64) {
  if light.darkness == 0.0 { return }
  for i in 0..16 {
    home = Vector(scatter(i, 11.0) * size.x, (0.4 + 0.4 * scatter(i, 12.0)) * size.y)
    place =
      home + Vector((seconds * 0.31 + F64(i)).sin(), (seconds * 0.43 + F64(i) * 2.0).sin()) * 24.0
    brightness = light.darkness * (0.55 + 0.45 * (seconds * 1.7 + F64(i) * 3.0).sin())
    fill_glow(pen, place, 13.0, Color(0xe4ff7a), brightness * 0.6)
    fill_circle(pen, place, 1.7, Color(0xf6ffc4).css(brightness))
  }
}
