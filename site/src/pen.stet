// Small drawing tools that the pictures share.
import browser
import math { tau }
import ./color { Color }
import ./vector { Vector }

pub type Pen = CanvasRenderingContext2D

pub fn fill_circle(pen: Pen, center: Vector, radius: F64, color: Str) {
  fill_oval(pen, center, Vector(radius, radius), color)
}

pub fn fill_oval(pen: Pen, center: Vector, radii: Vector, color: Str, angle: F64 = 0.0) {
  pen.begin_path()
  pen.ellipse(center.x, center.y, radii.x, radii.y, angle, 0, tau)
  pen.fill_style = color
  pen.fill()
}

// A patch of light that fades to nothing at its edge.
pub fn fill_glow(pen: Pen, center: Vector, radius: F64, tint: Color, opacity: F64) {
  glow = pen.create_radial_gradient(center.x, center.y, 0, center.x, center.y, radius)
  glow.add_color_stop(0, tint.css(opacity))
  glow.add_color_stop(1, tint.css(0.0))
  pen.fill_style = glow
  pen.fill_rect(center.x - radius, center.y - radius, 2.0 * radius, 2.0 * radius)
}

pub fn stroke_path(pen: Pen, width: F64, color: Str) {
  pen.line_width = width
  pen.stroke_style = color
  pen.stroke()
}

pub fn stroke_line(pen: Pen, points: [Vector], width: F64, color: Str) {
  pen.begin_path()
  for point in points { pen.line_to(point.x, point.y) }
  stroke_path(pen, width, color)
}

pub fn stroke_arc(
  pen: Pen,
  center: Vector,
  radius: F64,
  width: F64,
  color: Str,
  from: F64 = 0.0,
  to: F64 = tau,
) {
  pen.begin_path()
  pen.arc(center.x, center.y, radius, from, to)
  stroke_path(pen, width, color)
}

// Writes capitals or digits, centered on a point.
pub fn write(pen: Pen, text: Str, center: Vector, size: F64, color: Str) {
  pen.font = "700 {size.to_fixed(0)}px ui-rounded, 'Trebuchet MS', Verdana, sans-serif"
  pen.text_align = :center
  pen.fill_style = color
  pen.fill_text(text, center.x, center.y + size * 0.36)
}

// Runs `draw` with the origin moved, and then puts the pen back as it was.
pub fn placed(pen: Pen, origin: Vector, scale: F64, angle: F64, draw: fn()) {
  pen.save()
  pen.translate(origin.x, origin.y)
  pen.scale(scale, scale)
  pen.rotate(angle)
  draw()
  pen.restore()
}
