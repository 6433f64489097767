import math { tau }
import ./walls { Disc, shapes_of }

fn box(left: F64, top: F64, right: F64, bottom: F64) -> Shape {
  corners = [Vector(left, top), Vector(right, top), Vector(right, bottom), Vector(left, bottom)]
  Shape.through(corners.map(corner => (corner, Beyond.liquid)))
}

// A loose cell, and then the room that it's in, whose roof has a slot of this width.
fn room(slot: F64) -> List<Shape> {
  [
    box(-30.0, 70.0, 30.0, 130.0),
    box(-160.0, -60.0, 0.0, 0.0),
    box(slot, -60.0, 160.0, 0.0),
    box(-160.0, 0.0, -100.0, 200.0),
    box(100.0, 0.0, 160.0, 200.0),
    box(-160.0, 200.0, 160.0, 260.0),
  ]
}

test "the air gets into a large hole only by a gap that's over 12 wide" {
  slot = each(0.0, 6.0, 10.0, 11.0, 11.99, 12.25, 14.0, 60.0)
  expect (find_openings(room(slot))[0] is not none) == (slot > 12.0)
}

test "a gap has to be open all the way from outside" {
  gap = each(11.99, 12.25)
  lid = box(-80.0, -120.0, 120.0, -60.0 - gap)
  expect (find_openings(room(40.0) + [lid])[0] is not none) == (gap > 12.0)
}

test "the same limit tells a notch from a pinhole" {
  width = each(4.0, 10.0, 11.9, 12.3, 20.0, 60.0)
  sides = [-1.0, 1.0].map(side => {
    var slope = box(-100.0, -30.0, 100.0, 0.0)
    toward_notch = Vector(-side, -1.0).direction()
    slope.cut(toward_notch, Vector(side * width / 2.0, 0.0).dot(toward_notch), :liquid)
    slope
  })

  floor = box(-60.0, 0.0, 60.0, 60.0)
  walls = [
    box(-100.0, 0.0, -60.0, 60.0), box(60.0, 0.0, 100.0, 60.0), box(-100.0, 60.0, 100.0, 90.0),
  ]
  expect (find_openings([floor] + sides + walls)[0] is not none) == (width > 12.0)
}

// The red arrow points at the opening.
test "a cell between the sky and a closed hole has its opening on the sky's side" {
  // The ring's ends are 9.5 apart.
  step = (tau - 0.764) / 10.0
  ring =
    List.filled_by(11, i => Disc { center: Vector.at_angle(step * F64(i)) * 120.0, radius: 40.0 })
  for outline in shapes_of(ring) {
    expect outline.opening is some(opening) and opening.outward.dot(opening.place.direction()) > 0.8
  }
}
