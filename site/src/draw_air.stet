// Draws the air's shortest way to an egg, so that the player can see where to whip.
import browser
import ./egg { Egg }
import ./pen { Pen, stroke_line }
import ./picture { Picture }
import ./shape { Opening }
import ./vector { Vector }

const hot_air = "#f0431c"

pub fn draw_way_in(pen: Pen, picture: Picture, egg: Egg, seconds: F64) {
  route = egg.route else return
  Opening { place, outward } = picture.shapes[route.cells[0]].opening else return
  pen.set_line_dash([0.1, 8.0])
  pen.line_dash_offset = -seconds * 14.0
  stroke_line(pen, [place] + picture.way_through(route.cells), 5.0, "#f0431c90")
  pen.set_line_dash(List<F64>())
  pen.line_dash_offset = 0

  tip = place + outward * (2.0 + (seconds * 4.0).sin() * 2.0)
  barb = Vector(outward.y, -outward.x) * 7.0
  for (width, color) in [(8.0, "#fff"), (4.5, hot_air)] {
    stroke_line(pen, [tip + outward * 20.0, tip], width, color)
    stroke_line(pen, [tip + outward * 8.0 - barb, tip, tip + outward * 8.0 + barb], width, color)
  }
}
