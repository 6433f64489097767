// Presses round cells together into foam. Where two discs overlap, a flat wall runs between the
// points at which their rims cross. (This is a power diagram, with each cell kept inside its disc.)
import math { tau }
import ./air { find_openings }
import ./shape { Beyond, Shape, share_wall }
import ./vector { Vector }

const rim_corners = 24

// How far each of two cells draws back when the wall between them is too short to count.
const parting = 3.0

pub data Disc { center: Vector, radius: F64 }

// No cell is pressed against another unless the rules say that they share a wall.
pub spec fn has_no_slivers(shapes: [Shape]) -> Bool {
  every cell, outline in shapes {
    every edge in outline.edges {
      if edge.beyond is :cell(other) { share_wall(shapes, cell, other) }
    }
  }
}

pub fn shapes_of(discs: [Disc]) -> List<Shape> {
  claim result.size == discs.size
  claim has_no_slivers(result)
  claim never panics
  claim terminates

  var shapes = List.filled_by(discs.size, cell => pressed_shape(discs, cell))
  part_grazing_rims(edit shapes, discs)
  while find_sliver(shapes) is some((a, b)) {
    decreases shapes.sum(outline => outline.wall_count())
    invariant shapes.size == discs.size
      and (every outline in shapes { outline.is_among(discs.size) })

    prove 0 <= b < discs.size

    // The cut takes this wall away too, but then the loop would end only if the floats behaved.
    shapes[a].forget_wall(b)
    part(edit shapes, discs, a, b)
  }

  openings = find_openings(shapes)
  List.filled_by(shapes.size, cell => Shape { ..shapes[cell], opening: openings[cell] })
}

// Rims that only just meet, or only just miss, have no wall between them but could look as if they
// did.
fn part_grazing_rims(edit shapes: [Shape], discs: [Disc]) {
  for a, disc in discs {
    for b, other in discs[..a] {
      gap = disc.center.distance_to(other.center) - disc.radius - other.radius
      if gap.abs() < 2.0 * parting and not share_wall(shapes, a, b) {
        part(edit shapes, discs, a, b)
      }
    }
  }
}

fn part(edit shapes: [Shape], discs: [Disc], a: Int, b: Int) {
  cut_at_wall(edit shapes[a], discs[a], discs[b], parting, :liquid)
  cut_at_wall(edit shapes[b], discs[b], discs[a], parting, :liquid)
}

// One cell's outline, before any walls have been parted.
pub fn pressed_shape(discs: [Disc], cell: Int) -> Shape {
  require 0 <= cell < discs.size
  claim result.is_among(discs.size)
  claim never panics

  disc = discs[cell]
  var outline = round_shape(disc)
  for index, other in discs {
    if index != cell and disc.center.distance_to(other.center) < disc.radius + other.radius {
      cut_at_wall(edit outline, disc, other, 0.0, :cell(index))
    }
  }

  outline
}

const rim = List.filled_by(rim_corners, i => Vector.at_angle(tau * F64(i) / F64(rim_corners)))

fn round_shape(disc: Disc) -> Shape {
  Shape.through(rim.map(direction => (disc.center + direction * disc.radius, Beyond.liquid)))
}

fn cut_at_wall(edit outline: Shape, disc: Disc, other: Disc, margin: F64, beyond: Beyond) {
  apart = max(disc.center.distance_to(other.center), 1e-6)
  direction = (other.center - disc.center).direction()
  to_wall = (apart + (disc.radius * disc.radius - other.radius * other.radius) / apart) / 2.0
  outline.cut(direction, disc.center.dot(direction) + to_wall - margin, beyond)
}

// Finds two cells that meet, but along too little of their edges to share a wall.
fn find_sliver(shapes: [Shape]) -> (Int, Int)? {
  claim if result is none { has_no_slivers(shapes) }
  claim if result is some((cell, other)) {
    0 <= cell < shapes.size and shapes[cell].edges.any(edge => edge.beyond == :cell(other))
  }

  for cell, outline in shapes {
    for edge in outline.edges {
      if edge.beyond is :cell(other) and not share_wall(shapes, cell, other) {
        return (cell, other)
      }
    }
  }

  none
}
