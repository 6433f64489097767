// Draws the bubbles, in the nest's own units.
import browser
import math
import ./color { Color }
import ./pen { Pen, fill_circle, fill_oval, stroke_arc, stroke_line, stroke_path, write }
import ./picture { Face, Picture }
import ./shape { Edge, Shape, coat }
import ./vector { Vector }

const liquid = "#3f8f8b"
const ribbon = "#4aa832"
const ink = Color(0x123a40)
const white = Color(0xffffff)

// This goes behind the cells, so that no scenery shows where the air can't get in.
pub fn fill_closed_holes(pen: Pen, airtight: [List<Vector>]) {
  pen.fill_style = liquid
  for outline in airtight {
    pen.begin_path()
    for point in outline { pen.line_to(point.x, point.y) }
    pen.fill()
  }
}

pub fn draw_bubbles(pen: Pen, picture: Picture) {
  for outline in picture.shapes {
    follow_outline(pen, outline)
    stroke_path(pen, 2.0 * coat, liquid)
  }

  for i, face in picture.faces { draw_bubble(pen, picture.shapes[i], face) }
}

// A ribbon runs through the word, and arrows show the walls by which it could go on.
pub fn draw_trace(pen: Pen, picture: Picture) {
  last = picture.trace.last() else return
  stroke_line(pen, picture.way_through(picture.trace), 11.0, ribbon)
  for edge in picture.shapes[last].edges {
    if edge.beyond is :cell(next) and next < picture.faces.size and not picture.trace.has(next) {
      draw_way_on(pen, edge)
    }
  }

  for bubble in picture.trace {
    fill_circle(pen, picture.shapes[bubble].middle(), 17.0, "#f3ffdf")
    stroke_arc(pen, picture.shapes[bubble].middle(), 17.0, 3.0, ribbon)
  }
}

fn draw_way_on(pen: Pen, wall: Edge) {
  along = (wall.to - wall.from).direction() * 5.0
  tip = wall.middle() + Vector(along.y, -along.x)
  stroke_line(pen, [wall.middle() - along, tip, wall.middle() + along], 3.5, "#23761f")
}

pub fn draw_letters(pen: Pen, picture: Picture) {
  for i, face in picture.faces {
    outline = picture.shapes[i]
    if outline.edges.is_empty() { continue }
    size = min(13.0 + radius_of(outline) * 0.48, radius_of(outline) * 1.3)
    write(pen, "{Char(face.letter)}".upper_ascii(), outline.middle(), size, ink.css(face.ink))
  }
}

// Makes the pen's path go round a cell, with its corners rounded.
pub fn follow_outline(pen: Pen, outline: Shape) {
  pen.begin_path()
  for corner in outline.corners() {
    pen.line_to(corner.from.x, corner.from.y)
    pen.quadratic_curve_to(corner.tip.x, corner.tip.y, corner.to.x, corner.to.y)
  }

  pen.close_path()
}

fn draw_bubble(pen: Pen, outline: Shape, face: Face) {
  if outline.edges.is_empty() { return }
  (middle, radius, tint) = (outline.middle(), radius_of(outline), tint_of(face))
  light = middle - Vector(0.3, 0.35) * radius
  sheen = pen.create_radial_gradient(light.x, light.y, 0, middle.x, middle.y, radius * 1.25)
  sheen.add_color_stop(0, tint.toward(white, 0.7).css())
  sheen.add_color_stop(0.55, tint.css())
  sheen.add_color_stop(1, tint.toward(Color(0x4f7fbf), 0.5).css())
  follow_outline(pen, outline)
  pen.fill_style = sheen
  pen.fill()
  stroke_path(pen, 1.8, "#fff")

  fill_oval(
    pen,
    middle - Vector(0.46, 0.5) * radius,
    Vector(0.18, 0.08) * radius,
    "#fff",
    angle: -0.75,
  )
  if face.mark == :doomed {
    pen.set_line_dash([3.0, 6.0])
    stroke_arc(pen, middle, radius * 0.72, 2.0, "#a4570e")
    pen.set_line_dash(List<F64>())
  } else {
    stroke_arc(pen, middle, radius * 0.76, 1.6, "#ffffff70", from: 0.35, to: 1.3)
  }
}

fn tint_of(face: Face) -> Color {
  plain = Color(0xbdeef7).toward(Color(0xf1e8cd), face.age * face.age)
  traced = Color(0xa5ec62)
  match face.mark {
    :plain => plain
    :doomed => Color(0xffc261)
    :traced => traced
    :fresh(share) => plain.toward(traced, share)
  }
}

// The radius of a circle with the same area.
fn radius_of(outline: Shape) -> F64 { (outline.area().abs() / math.pi).sqrt() }
