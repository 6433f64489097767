// Draws the eggs, with their water and their safety, in the nest's own units.
import browser
import math { tau }
import ./draw_foam { follow_outline }
import ./egg { Egg, most_drops }
import ./names { EggName }
import ./pen { Pen, fill_circle, fill_oval, placed, stroke_arc, stroke_line, stroke_path, write }
import ./picture { Picture }
import ./shape { Shape }
import ./vector { Vector }
import ./weather { turn_count }

const tadpole_color = "#24201f"

const ring_radius = 20.5
const ring_width = 4.0

// A ring keeps this far inside its cell, which clears the white wall and the rounded corners.
const wall_clearance = 1.5

// A badge that's this far from the middle of a letter misses its corners.
const letter_clearance = 24.0
const slide_steps = 20

// A badge is a line with round ends. A canvas may skip a line of no length, so it's never shorter.
const shortest_badge = 0.01

pub fn draw_jelly(pen: Pen, picture: Picture) {
  for i, egg in picture.eggs {
    follow_outline(pen, picture.egg_shape(i))
    pen.fill_style = if not egg.is_alive() {
      "#8b8069"
    } else if picture.is_at_risk(i) {
      "#7a2f22"
    } else {
      "#17555c"
    }

    pen.fill()
    stroke_path(pen, 1.8, "#fff")
  }
}

pub fn draw_egg(pen: Pen, picture: Picture, index: Int, seconds: F64) {
  (egg, cell) = (picture.eggs[index], picture.egg_shape(index))
  if not egg.is_alive() {
    return placed(pen, cell.middle(), 1.0, 0.0, () => draw_husk(pen))
  }

  placed(pen, cell.middle(), size_in(cell), 0.0, () => {
    draw_water(pen, egg)
    fill_circle(pen, Vector {}, 16.0, EggName.all[index].color)
    growth = F64(picture.turn) / F64(turn_count)
    angle = F64(index) * 2.0 + (seconds * 0.7 + F64(index)).sin() * 0.6
    placed(
      pen,
      Vector {},
      0.62,
      angle,
      () => draw_tadpole(pen, 0.3 + growth * 0.5, seconds * 3.0 + F64(index)),
    )
    fill_oval(pen, Vector(-7.0, -9.0), Vector(4.0, 2.0), "#ffffffc0", angle: -0.7)
  })

  placed(pen, cell.middle(), 1.0, 0.0, () => draw_safety(pen, picture, index))
}

// A squeezed egg is drawn smaller, so that its ring of water stays inside its cell.
fn size_in(cell: Shape) -> F64 {
  room = cell.distance_to(cell.middle()) else return 0.0
  ((room - wall_clearance) / (ring_radius + ring_width / 2.0)).clamp(0.0, 1.0)
}

// The tadpole faces right. Its tail is full length when `growth` is 1, and waves with `phase`.
pub fn draw_tadpole(pen: Pen, growth: F64, phase: F64, color: Str = tadpole_color) {
  var joint = Vector {}
  for i in 1..=8 {
    along = F64(i) / 8.0
    next = Vector(-5.0 - 26.0 * growth * along, (phase - along * 4.0).sin() * 5.0 * along)
    stroke_line(pen, [joint, next], 8.0 - 6.5 * along, color)
    joint = next
  }

  fill_oval(pen, Vector(3.0, 0.0), Vector(10.0, 8.0), color)
  for side in [-4.0, 4.0] {
    fill_circle(pen, Vector(7.0, side), 2.6 * growth, "#fff")
    fill_circle(pen, Vector(7.6, side), 1.5 * growth, tadpole_color)
  }
}

// A ring with a part for each drop, which empties counterclockwise.
fn draw_water(pen: Pen, egg: Egg) {
  // The ring leaves a gap at its lower right for the safety.
  part = (tau - 1.1) / F64(most_drops)
  for drop in 0..most_drops {
    from = 1.33 + part * F64(drop)
    color = if drop < egg.drops { "#6fd6ff" } else { "#00000050" }
    stroke_arc(
      pen,
      Vector {},
      ring_radius,
      ring_width,
      color,
      from: from + 0.17,
      to: from + part - 0.17,
    )
  }
}

fn draw_safety(pen: Pen, picture: Picture, egg: Int) {
  (safety, coming) = (picture.eggs[egg].safety(), picture.coming_safety(egg))
  (text, stretch) = if coming == safety { ("{safety}", 0.0) } else { ("{safety}→{coming}", 24.0) }
  ends = badge_ends(picture, egg, stretch)
  stroke_line(pen, ends, 23.0, "#fff")
  stroke_line(pen, ends, 20.0, if picture.is_at_risk(egg) { "#d93a17" } else { "#0b2226" })
  write(pen, text, ends[0].toward(ends[1], 0.5), 16.0, "#fff")
}

// A badge is at the egg's lower right, but slides inward if it would cover a neighbor's letter.
fn badge_ends(picture: Picture, egg: Int, stretch: F64) -> List<Vector> {
  outline = picture.egg_shape(egg)
  neighbors = outline.edges.filter_map(edge => {
    :cell(other) = edge.beyond else return none
    some(picture.shapes[other].middle() - outline.middle())
  })

  var ends: List<Vector> = [Vector(14.0 - stretch, 15.0), Vector(14.0 + shortest_badge, 15.0)]
  step = ends[0].toward(ends[1], 0.5) / F64(slide_steps)
  for _ in 0..slide_steps {
    if neighbors.all(middle => ends.all(end => end.distance_to(middle) >= letter_clearance)) {
      break
    }

    for edit end in ends { end -= step }
  }

  ends
}

fn draw_husk(pen: Pen) {
  fill_oval(pen, Vector {}, Vector(13.0, 10.0), "#c4b696", angle: 0.5)
  crack = [Vector(-9.0, -4.0), Vector(-3.0, 1.0), Vector(1.0, -3.0), Vector(8.0, 5.0)]
  stroke_line(pen, crack, 1.5, "#6b5f49")
}
