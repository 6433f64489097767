import random
import ./air { airtight_outlines }
import ./eye { are_in_sky, expect_air_as_seen, expect_filled_as_seen, looks_of }
import ./grids { block }
import ./players { holed_nest, tall_nest }

fn disc(x: F64, y: F64, radius: F64 = 40.0) -> Disc { Disc { center: Vector(x, y), radius } }

test "equal discs meet halfway, along a flat wall" {
  shapes = shapes_of([disc(0.0, 0.0), disc(60.0, 0.0)])
  expect share_wall(shapes, 0, 1)
  expect shapes[0].contains(Vector(29.0, 20.0)) and not shapes[0].contains(Vector(31.0, 20.0))
  expect shapes[1].contains(Vector(31.0, 20.0)) and not shapes[1].contains(Vector(29.0, 20.0))
}

test "a wall runs between the points where the rims cross" {
  // These make a 30-40-50 triangle, whose right angle is above x = 32.
  shapes = shapes_of([disc(0.0, 0.0), disc(50.0, 0.0, radius: 30.0)])
  expect shapes[0].contains(Vector(31.9, 0.0)) and shapes[1].contains(Vector(32.1, 0.0))
}

test "cells that barely meet are drawn apart, and share no wall" {
  shapes = shapes_of([disc(0.0, 0.0), disc(79.0, 0.0)])
  expect not share_wall(shapes, 0, 1)
  for x in [37.0, 39.5, 42.0] {
    expect not shapes.any(outline => outline.contains(Vector(x, 0.0)))
  }
}

test "cells that meet at a corner share no wall" {
  shapes = shapes_of([disc(0.0, 0.0), disc(50.0, 0.0), disc(49.0, 49.0), disc(0.0, 50.0)])
  for cell in 0..4 {
    expect share_wall(shapes, cell, (cell + 1) % 4)
    expect not share_wall(shapes, cell, (cell + 2) % 4)
  }
}

test "a ring of six keeps the air from the middle cell, and a ring with a hole doesn't" {
  var discs: List<Disc> = [disc(0.0, 0.0)]
  for i in 0..6 {
    expect shapes_of(discs)[0].touches_air()
    discs.push(Disc { center: Vector.at_angle(tau * F64(i) / 6.0) * 60.0, radius: 40.0 })
  }

  shapes = shapes_of(discs)
  expect not shapes[0].touches_air() and shapes[1..].all(outline => outline.touches_air())

  // The middle cell is a hexagon that's 60 across its flats.
  expect shapes[0].area().is_near(3117.7, 0.1) and shapes[0].middle().length() < 1e-9
}

test "cells that barely miss each other are drawn apart too" {
  shapes = shapes_of([disc(0.0, 0.0), disc(80.1, 0.0)])
  for x in [37.5, 40.0, 42.5] {
    expect not shapes.any(outline => outline.contains(Vector(x, 0.0)))
  }
}

// This foam hasn't settled, so it's full of cracks, holes, notches and loose pieces.
fn scatter(seed: Int) -> List<Shape> {
  var rng = random.new(seed), discs = List<Disc>()
  for (column, row) in block(6, 6) {
    if rng.below(6) == 0 { continue }
    center = Vector(F64(column - 3) + 0.4 * rng.float(), F64(row - 3) + 0.4 * rng.float()) * 78.0
    discs.push(Disc { center, radius: 36.0 + 12.0 * rng.float() })
  }

  shapes_of(discs)
}

test "in a scatter of cells, liquid fills the closed holes and leaves the inlets open" {
  set_time_limit(5m)
  shapes = scatter(each(0..20))
  expect_filled_as_seen(shapes, airtight_outlines(shapes))
}

test "in real nests too, liquid fills the closed holes and leaves the inlets open" {
  set_time_limit(120s)
  shapes = each(holed_nest, tall_nest).replayed().board.shapes
  expect_filled_as_seen(shapes, airtight_outlines(shapes))
}

test "in any scatter of cells, the air is where it's seen to be" (seed: Int) {
  set_time_limit(5m)
  shapes = scatter(seed)
  expect_air_as_seen(shapes, looks_of(shapes))

  // A red arrow comes through the liquid at a cell's opening.
  openings = shapes.filter_map(outline => outline.opening)
  expect are_in_sky(shapes, openings.map(opening => opening.place + opening.outward * 6.0))
}
